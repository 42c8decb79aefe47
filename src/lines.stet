// Splits a file into lines of words, as both layouts and lists of events are written.

pub data Line { number: Int, words: List<Text> }

// What's wrong with a file, and on which line if it's about just one.
pub data Mistake { line: Int?, message: Text }

pub fn Line.mistake(self, message: Str) -> Mistake { Mistake { line: @number, message } }

// Leaves out comments, which begin with #, and lines that have nothing else.
pub fn split(text: Str) -> List<Line> {
  var found = List<Line>()
  for index, line in text.trim_prefix("\u{feff}").lines() {
    (content, _) = line.cut('#')
    var words = List<Text>()
    for word in content.words() { words.push(word) }
    if not words.is_empty() { found.push(Line { number: index + 1, words }) }
  }

  found
}

expect split("\u{feff}# title\r\n\r\n a\tb # c\r\n") == [Line { number: 3, words: ["a", "b"] }]
