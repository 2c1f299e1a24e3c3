// Solves linear equations by substitution, as it's done by hand, and keeps each step.
import ./ratio { Ratio }

// An unknown is known by its position in a list that the caller keeps.
pub type Unknown = Size

// A constant plus a multiple of some unknowns, none of which is 0. As an equation, it equals 0.
pub type Sum {
  pub readonly multiples: Map<Unknown, Ratio> = Map(),
  pub readonly constant: Ratio = ratio.zero(),
}

// One equation, which reads `reduced = 0` once the earlier steps are put into it, is rearranged
// to say that `unknown` is `formula`.
pub data Step { equation: Size, reduced: Sum, unknown: Unknown, formula: Sum }

pub data Substitution { steps: List<Step>, values: List<Ratio> }

pub fn Sum.new() -> Sum { Sum {} }

// Adds `amount` times the unknown, or just `amount` if there's none.
pub fn Sum.add(edit self, amount: Ratio, unknown: Unknown?) {
  which = unknown else {
    @constant = @constant.add(amount)
    return
  }

  total = if @multiples.get(which) is some(before) { before.add(amount) } else { amount }
  if total.is_zero() { _ = @multiples.swap_remove(which) } else { @multiples[which] = total }
}

pub fn Sum.unknowns(self) -> List<Unknown> { @multiples.keys().sorted() }

pub fn Sum.value(self, values: [Ratio]) -> Ratio {
  var total = @constant
  for unknown, multiple in @multiples { total = total.add(multiple.mul(values[unknown])) }
  total
}

fn Sum.add_multiple(edit self, other: Sum, factor: Ratio) {
  @add(other.constant.mul(factor), none)
  for unknown, multiple in other.multiples { @add(multiple.mul(factor), unknown) }
}

fn Sum.substitute(edit self, unknown: Unknown, formula: Sum) {
  if @multiples.swap_remove(unknown) is some(multiple) { @add_multiple(formula, multiple) }
}

// What the unknown has to be for this sum to be 0.
fn Sum.formula_for(self, unknown: Unknown) -> Sum {
  var rest = copy self, formula = Sum()
  multiple = rest.multiples.swap_remove(unknown) else panic("the unknown is in the equation")
  formula.add_multiple(rest, ratio.whole(-1).div(multiple))
  formula
}

// An unknown that needs no dividing, if there is one.
fn Sum.easiest_unknown(self) -> Unknown? {
  @unknowns().min_by(unknown => @multiples[unknown].abs() != ratio.one())
}

// There are as many unknowns as equations. Returns none unless there's exactly one solution.
pub fn solve(equations: [Sum]) -> Substitution? {
  var waiting = List.filled_by(equations.size, i => (i, equations[i])), steps = List<Step>()
  while waiting.find_min_by(((_, sum)) => sum.multiples.size) is some(shortest) {
    (equation, reduced) = waiting.remove(shortest)
    unknown = try reduced.easiest_unknown()
    formula = reduced.formula_for(unknown)
    for edit other in waiting { other.1.substitute(unknown, formula) }
    steps.push(Step { equation, reduced, unknown, formula })
  }

  // A formula only has unknowns of later steps, so none of these zeros is ever read.
  var values = List.filled(equations.size, ratio.zero())
  for step in reverse steps { values[step.unknown] = step.formula.value(values) }
  Substitution { steps, values }
}
