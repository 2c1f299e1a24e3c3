// Lays out plain text for a terminal or a handout.
import unicode

const width = 80

pub type Page { pub readonly text: Text = "" }
  // What has been written stays as it is.
  claim every method { @text.starts_with(old @text) }

pub fn Page.new() -> Page { Page {} }

pub fn Page.heading(edit self, title: Str) {
  @gap()
  @text.add("{title}\n{"=".repeat(title.size)}\n")
}

// Leaves one empty line, except at the top of the page or under a heading.
pub fn Page.gap(edit self) {
  if not @text.is_empty() and not @text.ends_with("=\n") { @text.add("\n") }
}

pub fn Page.paragraph(edit self, words: Str) {
  @gap()
  @flow("", "", words.words().map(word => Text(word)))
}

// A paragraph in which each sentence has one line to itself.
pub fn Page.sentences(edit self, sentences: [Text]) {
  if sentences.is_empty() { return }
  @gap()
  for sentence in sentences { @text.add("{sentence}\n") }
}

pub fn Page.line(edit self, line: Str) { @text.add("  {line}".trim_end() + "\n") }

// Writes `lead` and then the parts. A long line breaks between parts, and lines up after `lead`.
pub fn Page.formula(edit self, lead: Str, parts: [Text]) {
  @flow("  {lead} ", " ".repeat(unicode.display_width(lead) + 3), parts)
}

pub fn Page.table(edit self, rows: [List<Text>]) {
  for row in unicode.format_table(rows, []).lines() { @line(row) }
}

fn Page.flow(edit self, first_indent: Str, indent: Str, parts: [Text]) {
  var line = Text(first_indent)
  for i, part in parts {
    if i > 0 {
      if unicode.display_width("{line} {part}") > width {
        @text.add("{line}\n")
        line = Text(indent)
      } else {
        line.add(" ")
      }
    }

    line.add(part)
  }

  @text.add("{line}\n")
}

test "a long formula breaks between its parts, and never inside one" {
  var page = Page()
  page.heading("Sums")
  page.paragraph("A sum:")
  page.formula("y =", ["1".repeat(70), "+ 2", "+ 3 x", "4".repeat(90)])
  expect page.text.lines() == [
    "Sums",
    "====",
    "A sum:",
    "  y = {"1".repeat(70)} + 2",
    "      + 3 x",
    "      {"4".repeat(90)}",
  ]
}
