// Lays out plain text that fits a terminal or a printed page.
import unicode
import unicode/wrapping

const page_width = 78
const label_width = 11

// Returns a line that has `figure` against the right margin. A long title wraps beneath itself.
pub fn with_figure(marker: Str, title: Str, figure: Str) -> Text {
  room = page_width - marker.size - figure.size
  var lines = wrap(title, room - 2)
  last = lines.pop() else ""
  lines.push(unicode.pad_end(last, room - 2) + "  " + figure)
  hang(marker, lines)
}

// Returns a labeled paragraph, whose lines all start in the same column.
pub fn field(indent: Size, label: Str, text: Str) -> Text {
  paragraph(" ".repeat(indent) + "{label}:".pad_end(label_width), text)
}

pub fn paragraph(marker: Str, text: Str) -> Text {
  hang(marker, wrap(text, page_width - marker.size))
}

pub fn rule() -> Text { "-".repeat(page_width) + "\n" }

fn wrap(text: Str, width: Int) -> List<Text> {
  wrapping.at_spaces(text, F64(width), word => F64(unicode.display_width(word)))
}

fn hang(marker: Str, lines: [Text]) -> Text {
  marker + lines.join("\n" + " ".repeat(marker.size)) + "\n"
}

test "figures line up, whatever the title's script or length" {
  title = each("Rug", "Café 浴室", "word ".repeat(40))
  lines_text = with_figure("1. ", title, "$5.00")
  lines = lines_text.lines()
  expect lines.last() is some(last)
    and last.ends_with("  $5.00")
    and unicode.display_width(last) == 78
  expect lines.all(line => unicode.display_width(line) <= 78)
  expect unicode.words(lines_text).join(" ") == "1. {title.trim()} $5.00"
}

test "a long field wraps beneath its own text" {
  long = "x".repeat(60)
  expect field(3, "Notes", "{long} abc de") == "   Notes:     {long} abc\n              de\n"
}
