// What solving a beam finds.
import ./beam { Stretch }
import ./piecewise { Segment }
import ./poly { Poly }
import ./ratio { Ratio }

// There's one reaction for each support, and the pieces cover the beam from left to right.
pub data Answer { reactions: List<Reaction>, pieces: List<Piece> }

// What a support does to the beam. The force is upward and the moment is clockwise.
pub data Reaction { force: Ratio, moment: Ratio }

// The curves on one stretch, in terms of x from the beam's left end. Shear is the upward force on
// all that's left of x, a sagging moment is positive, and load, slope and sag are downward.
pub data Piece { stretch: Stretch, load: Poly, shear: Poly, moment: Poly, slope: Poly, sag: Poly }

pub fn Answer.curve(self, formula_of: fn(Piece) -> Poly) -> List<Segment> {
  @pieces.map(piece => Segment { stretch: piece.stretch, formula: formula_of(piece) })
}
