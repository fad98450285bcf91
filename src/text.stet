// Cleans up a file's text, and cuts it into lines and words.
import unicode

// Unicode's other line breaks, with CR LF first so that it counts as one.
const line_breaks: List<Text> = ["\r\n", "\r", "\u{B}", "\u{C}", "\u{85}", "\u{2028}", "\u{2029}"]

// Some editors begin a file with one of these, so joining files can put them on any line.
fn without_byte_order_marks(line: Str) -> Str {
  var rest = line
  while rest.strip_prefix("\u{FEFF}") is some(after) { rest = after }
  rest
}

// Cuts the text wherever an editor may show a new line, or a comment could hide the line after it.
// Spaces all look alike, so any run of them becomes one plain space.
pub fn plain_lines(text: Str) -> List<Text> {
  var plain = Text(text)
  for line_break in line_breaks { plain = plain.replace(line_break, "\n") }
  plain.lines().map(line => unicode.words(without_byte_order_marks(line)).join(" "))
}

// Returns the first word, and the rest of the text. Words have one plain space between them.
pub fn cut_word(text: Str) -> (Str, Str) {
  (word, rest) = text.cut(' ')
  (word, rest else "")
}

// Returns a line's keyword and its value, without any comment.
pub fn cut_line(line: Str) -> (Str, Str) { cut_word(line.cut('#').0.trim()) }
