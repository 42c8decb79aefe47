// Splits a file into lines of words, as both layouts and lists of events are written.
import unicode

pub data Line { number: Int, words: List<Text> }

// What's wrong with a file, and on which line if it's about just one.
pub data Mistake { line: Int?, message: Text }

pub fn Line.mistake(self, message: Str) -> Mistake { Mistake { line: @number, message } }

pub fn code_point(c: Char) -> Text { "U+{Int(c).hex(4).upper_ascii()}" }

// Some editors begin a new line at one of these and some don't, so a comment could hide a line.
fn is_other_line_break(c: Char) -> Bool {
  c is '\u{b}' | '\u{c}' | '\r' | '\u{85}' | '\u{2028}' | '\u{2029}'
}

// Leaves out comments, which begin with #, and lines that have nothing else. A word comes out the
// same whether its accents were typed with their letters or after them.
pub fn split(text: Str) -> List<Line> {
  var found = List<Line>()
  composed = unicode.nfc(text.trim_prefix("\u{feff}"))
  for index, line in composed.lines() {
    for c in line.trim().chars {
      if is_other_line_break(c) {
        message = "a line has to end with LF or CR LF, and not with {code_point(c)}"
        fail Mistake { line: index + 1, message }
      }
    }

    // A # in a word would drop the rest of the line, where a reader sees no comment.
    (content, comment) = line.cut('#')
    if comment is not none and content.bytes.last() is some(last) and last is not ' ' | '\t' {
      message = "a comment can begin only at the start of a line, or after a space or a tab"
      fail Mistake { line: index + 1, message: "{message}, so # can't be part of a word" }
    }

    var words = List<Text>()
    for word in content.words() { words.push(word) }
    if not words.is_empty() { found.push(Line { number: index + 1, words }) }
  }

  found
}

expect split("\u{feff}# title\r\n\r\n a\tb # c\r\n") == [Line { number: 3, words: ["a", "b"] }]
