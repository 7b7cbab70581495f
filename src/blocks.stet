// The pieces of a report, which can be drawn on the screen or written as plain text.
import printf
import unicode
import unicode/wrapping

const text_width = 78.0

pub type Tone = plain | good | caution | bad

pub data Check { is_met: Bool, words: Text }

pub fn Check.line(self) -> Text {
  claim result.starts_with(if @is_met { "✓" } else { "✗" })

  if @is_met { "✓ {@words}" } else { "✗ {@words}" }
}

pub type Block =
  | heading(Text)
  | paragraph(Text, Tone)
  | checklist(List<Check>)
  | grid(List<List<Text>>)  // the first row has the columns' titles

// The first column names each row, and the others hold figures.
pub fn align(rows: [List<Text>]) -> Text {
  alignments =
    List.filled_by(rows[0].size, column => if column == 0 { unicode.Align.left } else { :right })
  unicode.format_table(rows, alignments).trim_end()
}

// A name or a reason may have been pasted from anywhere.
fn printable(words: Str) -> Text { printf.replace_control_chars(words.replace("\t", " ")) }

fn wrap(words: Str) -> Text {
  wrapping.at_spaces(words, text_width, word => F64(unicode.display_width(word))).join("\n")
}

fn Block.to_text(self) -> Text {
  match self {
    :heading(title) => printable(title) + "\n" + "-".repeat(unicode.display_width(printable(title)))
    :paragraph(words, _) => wrap(printable(words))
    :checklist(checks) => checks.map(check => wrap(check.line())).join("\n")
    :grid(rows) => align(rows)
  }
}

pub fn to_text(blocks: [Block]) -> Text { blocks.map(block => block.to_text()).join("\n\n") + "\n" }

test "headings are underlined, paragraphs wrap and figures line up" {
  expect to_text([:heading("Café"), :grid([["Page", "Visitors"], ["A", "12"]])])
    == "Café\n----\n\nPage  Visitors\nA           12\n"
  expect to_text([:paragraph("word ".repeat(20), :plain)]).lines().map(line => line.size)
    == [74, 24]
}
