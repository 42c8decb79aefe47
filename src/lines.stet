// Splits a file into lines of words, as both layouts and lists of events are written. All the
// rules for which characters a line or a name may contain are here.
import unicode

pub data Line { number: Int, words: List<Text> }

// What's wrong with a file, and on which line if it's about just one.
pub data Mistake { line: Int?, message: Text }

pub fn Line.mistake(self, message: Str) -> Mistake { Mistake { line: @number, message } }

pub fn code_point(c: Char) -> Text { "U+{Int(c).hex(4).upper_ascii()}" }

// Some editors begin a new line at one of these and some don't, so a comment could hide a line.
fn is_other_line_break(c: Char) -> Bool {
  c is '\u{b}' | '\u{c}' | '\r' | '\u{85}' | '\u{2028}' | '\u{2029}'
}

// Leaves out comments, which begin with #, and lines that have nothing else. A word comes out the
// same whether its accents were typed with their letters or after them.
pub fn split(text: Str) -> List<Line> {
  var found = List<Line>()
  composed = unicode.nfc(text.trim_prefix("\u{feff}"))
  for index, line in composed.lines() {
    for c in line.trim().chars {
      if is_other_line_break(c) {
        message = "a line has to end with LF or CR LF, and not with {code_point(c)}"
        fail Mistake { line: index + 1, message }
      }
    }

    // A # in a word would drop the rest of the line, where a reader sees no comment.
    (content, comment) = line.cut('#')
    if comment is not none and content.bytes.last() is some(last) and last is not ' ' | '\t' {
      message = "a comment can begin only at the start of a line, or after a space or a tab"
      fail Mistake { line: index + 1, message: "{message}, so # can't be part of a word" }
    }

    var words = List<Text>()
    for word in content.words() { words.push(word) }
    if not words.is_empty() { found.push(Line { number: index + 1, words }) }
  }

  found
}

expect split("\u{feff}# title\r\n\r\n a\tb # c\r\n") == [Line { number: 3, words: ["a", "b"] }]

// Fails if a name that this line declares has a character that no name may have.
pub fn Line.check_name(self, name: Str) {
  if name.chars.any(c => c.is_unsafe_to_print()) {
    fail @mistake("a name has a character that can't be printed")
  }

  // A track line declares its sections, so a name that only looks like another would cut the track.
  for c in name.chars {
    if is_unseen(c) {
      fail @mistake("a name has the character {code_point(c)}, which can't be seen")
    }
  }

  if name.has('=') { fail @mistake("a name can't have = in it, as {name} does") }
}

// These are the few format characters that are drawn, such as the Arabic number sign, as ranges.
const drawn_formats =
  unicode.property_ranges("Prepended_Concatenation_Mark") else panic("Unicode has this property")

fn is_unseen(c: Char) -> Bool {
  if unicode.category(c) == :format {
    return not drawn_formats.chunks(2).any(range => range[0] <= Int(c) <= range[1])
  }

  c.is_space() or unicode.is_default_ignorable(c) or is_blank_sign(c)
}

// Unicode counts these as letters, marks or symbols, and has no property that tells they're blank.
table is_blank_sign(c: Char) -> Bool {
  '\u{2800}'                => true  // Braille pattern blank
  '\u{fffc}'                => true  // Object replacement character
  '\u{13440}'..='\u{13442}' => true  // Egyptian mirror control, full blank and half blank
  '\u{16fe4}'               => true  // Khitan small script filler
  '\u{1bc9d}'               => true  // Duployan thick letter selector
  '\u{1d159}'               => true  // Musical null notehead
  else                      => false
}
