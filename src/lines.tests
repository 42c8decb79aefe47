// A reader sees the words that spaces and tabs set apart, up to one that begins a comment.
fn words_seen(line: Str) -> List<Text> {
  words = line.replace("\t", " ").split(' ').map(word => "{word}").filter(word => word != "")
  words[..words.find_where(word => word.starts_with("#")) else words.size]
}

// Returns every text that's made of up to `length` of these pieces.
fn all_texts(pieces: [Str], length: Int) -> List<Text> {
  if length == 0 { return [""] }
  all_texts(pieces, length - 1).flat_map(text => pieces.map(piece => "{text}{piece}")) + [""]
}

test "a line is read as the whole words that a reader sees, or is refused for a # in one" {
  for line in all_texts(["a", "#", " ", "\t", "\u{a0}"], 6) {
    (text, words) = ("# title\n{line}\r\n", words_seen(line))
    if words.any(word => word.has('#')) {
      expect split(text) fails Mistake { line: 2, .. }
    } else {
      expect split(text).flat_map(it => it.words) == words
    }
  }
}

test "no character makes the rest of its word or its line go unread" {
  set_time_limit(120s)
  for code in 0..=0x1ffff {
    c = Char.of(u32(code)) else continue
    found = split("track Road{c}1 East") catch _ { continue }
    expect found.flat_map(it => it.words).join(" ").ends_with("1 East")
  }
}
