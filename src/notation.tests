import unicode
import ./junctions

const fork = """
  track A P B
  track P C
  switch P normal C reverse B
  train 1 at A facing east

  """

// Returns what's wrong with the fork above, once these lines are added as line 5 and on.
fn mistake_in(added: Str) -> Text {
  _ = parse(fork + added) catch e { return "{e.line else 0}: {e.message}" }
  "none"
}

test "track is joined from west to east, and the switch line says which leg is normal" {
  expect parse(fork).sections == [
    Section { name: "A", east: :joint(1) },
    Section { name: "P", west: :joint(0), east: :fork(3, 2) },
    Section { name: "B", west: :joint(1) },
    Section { name: "C", west: :joint(1) },
  ]
  expect parse(fork).trains == [Train { name: "1", start: Place { section: 0, heading: :east } }]
}

test "a line may use a name that a later line declares" {
  junction = parse("train 1 at B facing west\nundetected B\ncrossing A B\ntrack A\ntrack B")
  expect junction.sections.map(section => section.is_detected) == [true, false]
  expect junction.fouls(0, 1) and junction.fouls(1, 0)
}

test "every section that an undetected line names is dead, and each has to exist" {
  junction = parse(fork + "undetected A C\nundetected P")
  expect junction.sections.map(section => section.is_detected) == [false, false, true, false]
  expect mistake_in("undetected A D") == "5: there's no section named D"
}

test "a junction reads back as it was written" {
  for seed in 0..200 {
    for junction in [junctions.draw(seed), junctions.draw_open(seed), junctions.draw_listed(seed)] {
      expect parse(junctions.write(junction)) == junction
    }
  }
}

test "track may be drawn twice, or in a ring" {
  expect parse(fork + "track A P C") == parse(fork)
  expect parse("track A B A\ntrain 1 at A facing east").sections[0]
    == Section { name: "A", west: :joint(1), east: :joint(1) }
}

test "track that couldn't be built is refused" {
  expect mistake_in("track D D") == "5: D can't join itself"
  expect mistake_in("track P D") == "5: P forks twice, so split it into two switches"
  expect mistake_in("track D P") == "5: P forks twice, so split it into two switches"
  expect mistake_in("track A D") == "5: the track forks at A, so it needs a switch line"
  expect mistake_in("switch P normal B reverse C") == "5: P already has a switch line"
  expect mistake_in("switch P normal A reverse B") == "5: the track doesn't fork from P to A and B"
  expect mistake_in("crossing B B") == "5: B can't cross itself"
}

test "of several forks that have no switch line, the first is named" {
  expect parse("track A B\ntrack D E\ntrack D F\ntrack A C") fails Mistake {
    line: 3,
    message: "the track forks at D, so it needs a switch line",
  }
}

test "trains need names and places of their own" {
  expect mistake_in("train 1 at B facing west") == "5: there's already a train named 1"
  expect mistake_in("train 2 at A facing west") == "5: train 1 is in the way"
  expect mistake_in("train 2 at D facing west\ntrack D\ncrossing D A") == "5: train 1 is in the way"
  expect mistake_in("train 2 at D facing west") == "5: there's no section named D"
  expect mistake_in("train 2 at B facing up") == "5: expected east or west, not up"
  expect parse("track A B") fails Mistake { line: none, message: "there's no train" }
}

test "a line that can't be read is refused" {
  expect mistake_in("\ncrossing B") == "6: expected: crossing SECTION SECTION"
  expect mistake_in("trak B D").starts_with("5: a line has to begin with one of: track, switch")
  expect mistake_in("track B \x1b[2J") == "5: a name has a character that can't be printed"
}

const signal = "signal S at A facing east\n"

test "a route has its signal's place, and a conflict works both ways" {
  junction = parse(
    fork + signal + """
      route AB from S over P B P=reverse
      route AC from S over P C
      conflict AB with AC
      """
  )
  place = Place { section: 0, heading: :east }
  settings: List<Setting> = [Setting { switch: 1, position: :reverse }]
  expect junction.signals == [Signal { name: "S", place }]
  expect junction.routes == [
    Route { name: "AB", signal: place, sections: [1, 2], settings, conflicts: [1] },
    Route { name: "AC", signal: place, sections: [1, 3], conflicts: [0] },
  ]
}

test "a signal or a route that makes no sense is refused" {
  expect mistake_in(signal + "signal T at A facing east") == "6: signal S already stands there"
  expect mistake_in("route R from S over P") == "5: there's no signal named S"
  expect mistake_in("conflict R with Q") == "5: there's no route named R"
  expect mistake_in("track B D=E") == "5: a name can't have = in it, as D=E does"

  route = signal + "route R from S over "
  expect mistake_in(route + "P P") == "6: the route lists P twice"
  expect mistake_in(route + "P P=normal P=reverse") == "6: the route sets P twice"
  expect mistake_in(route + "P=normal") == "6: the route needs a section to end in"
  expect mistake_in(route + "P B=normal") == "6: B isn't a switch"
  expect mistake_in(route + "P P=left") == "6: expected normal or reverse after P="
}

// These count as letters, marks or symbols, and only their descriptions say that they're empty.
const drawn_blank = "\u{2800}\u{fffc}\u{13440}\u{13441}\u{13442}\u{16fe4}\u{1bc9d}\u{1d159}"

// It has no width on a screen, and isn't drawn on a neighbor as an accent is. The letters that have
// no width are the parts of Korean syllables.
fn takes_no_room(c: Char) -> Bool {
  unicode.char_width(c) == 0
    and unicode.grapheme_count("B{c}1") == 3
    and unicode.category(c) is not :other_letter | :unassigned
}

// What a reader would take a character for, if it's one that leaves no mark.
fn seen_as(c: Char) -> Str? {
  if "\n\u{b}\u{c}\r\u{85}\u{2028}\u{2029}".chars.any(it => it == c) { return "\n" }
  if c.is_space() { return " " }
  if takes_no_room(c) or drawn_blank.chars.any(it => it == c) { return "" }
  if unicode.is_default_ignorable(c) or c.is_unsafe_to_print() { "" } else { none }
}

fn expect_read_as_seen(typed: Str, seen: Str) {
  junction = parse(typed) catch _ { return }
  expect parse(seen) == junction
}

test "a blank or invisible character anywhere is refused, or is read as it looks" {
  set_time_limit(120s)
  plain = "track A B  # or train 2 at A facing east\ntrack B CD\ntrain 1 at B facing east\n"
  for code in 0..=0x10ffff {
    c = Char.of(u32(code)) else continue
    seen = seen_as(c) else continue
    for at in 0..=plain.size {
      (before, after) = (plain[..at], plain[at..])
      expect_read_as_seen("{before}{c}{after}", "{before}{seen}{after}")
    }
  }
}

test "no kind of name can have a character that leaves no mark" {
  set_time_limit(120s)
  declarations = [
    "track B NAME",
    "signal NAME at B facing west",
    "route NAME from S over P",
    "entry NAME at A facing east",
    "entry Up at A facing east as 101 NAME",
    "train NAME at B facing west",
  ]
  for line in declarations { expect mistake_in(signal + line) == "none" }
  for code in 0x80..=0x10ffff {
    c = Char.of(u32(code)) else continue
    if seen_as(c) is none or c.is_unsafe_to_print() { continue }
    composed = unicode.nfc("{c}").char_list()[0]  // U+2000 is the same character as U+2002.
    for line in declarations {
      expect mistake_in(signal + line.replace("NAME", "D{c}"))
        == "6: a name has the character {lines.code_point(composed)}, which can't be seen"
    }
  }
}

test "a name can have any other character but # and =" {
  set_time_limit(120s)
  for first in 0..0x110000 by 256 {
    var name = "D"
    for code in first..first + 256 {
      c = Char.of(u32(code)) else continue
      if seen_as(c) is none and c is not '#' | '=' { name.push_char(c) }
    }

    expect mistake_in("track B {name}") == "none"
  }
}

test "a name may be in another alphabet, or have accents" {
  name = each("Путь", "Γραμμή", "番線", "선로", "مَحَطَّة", "מְסִלָּה", "स्टेशन", "ផ្លូវ", "ที่", "Đường", "⠃⠗")
  junction = parse("track A {name}\ntrack {unicode.nfd(name)} C\ntrain 1 at A facing east")
  expect junction.sections.map(it => it.name) == ["A", unicode.nfc(name), "C"]
}

test "a letter names the same section, however it's composed" {
  for code in 0x80..=0xffff {
    c = Char.of(u32(code)) else continue
    (whole, parts) = ("{c}", unicode.nfd("{c}"))
    if whole == parts or seen_as(c) is not none or parts.has('=') { continue }
    junction = parse("track A {whole}\ntrack {parts} C\ntrain 1 at A facing east")
    expect junction.sections.size == 3
  }
}

test "the usual ways to space a file are all accepted" {
  expect parse("\u{feff}" + fork.replace(" ", each("\t", "  "))) == parse(fork)
  expect parse(fork.replace("\n", each("\r\n", "\r\r\n", "\n\u{c}\n", " # a\u{a0}b\u{200b}\n")))
    == parse(fork)
}

test "an exit opens the end that its trains face" {
  junction = parse(fork + "exit at A facing west\nexit at B facing east")
  expect junction.sections.map(it => it.west == :exit) == [true, false, false, false]
  expect junction.sections.map(it => it.east == :exit) == [false, false, true, false]
}

test "an exit needs a free end, with no other exit and no signal" {
  expect mistake_in("exit at A facing east") == "5: the east end of A joins track"
  expect mistake_in("exit at P facing east") == "5: the east end of P joins track"
  expect mistake_in("exit at B facing east\ntrack B D") == "5: the east end of B joins track"
  expect mistake_in("exit Down at B facing east") == "5: expected: exit at SECTION facing east|west"

  exit = "exit at B facing east\n"
  expect mistake_in(exit + exit) == "6: the east end of B is already an exit"
  expect mistake_in("signal S at B facing east\n" + exit) == "5: a signal can't face out of an exit"
  expect mistake_in("signal S at B facing west\n" + exit) == "none"
  expect parse("track B\n" + exit) fails Mistake { line: none, message: "there's no train" }
}

test "an entry opens the end behind its trains, which may be an exit too" {
  entry = "entry Up at A facing east"
  junction = parse(fork + entry)
  expect junction.entries == [Entry { name: "Up", place: Place { section: 0, heading: :east } }]
  expect junction.sections[0].west == :one_way

  exit = "exit at A facing west"
  both = parse(fork + each("{entry}\n{exit}", "{exit}\n{entry}"))
  expect both.entries == junction.entries and both.sections[0].west == :exit
}

test "an entry needs a free end and a name of its own" {
  expect mistake_in("entry Up at A facing west") == "5: the east end of A joins track"
  expect mistake_in("entry at A facing east")
    == "5: expected: entry NAME at SECTION facing east|west [as NAME...]"

  entry = "entry Up at A facing east\n"
  expect mistake_in(entry + "entry Up at B facing west") == "6: there's already an entry named Up"
  expect mistake_in(entry + "entry In at A facing east")
    == "6: the west end of A is already an entry"
  expect mistake_in(entry + "exit at A facing west\nentry In at A facing east")
    == "7: the west end of A is already an entry"
  expect mistake_in(entry + "signal S at A facing west") == "none"
}

test "a train can't have a name that an arrival could" {
  entry = "\nentry Up at A facing east"
  taken = each("Up-1", "Up-10", "Up-123456789012345678901234567890")
  expect mistake_in("train {taken} at B facing west{entry}")
    == "5: a train can't be named {taken}, since an arrival could be"
  expect mistake_in("train {each("Up", "Up-0", "Up-01", "Down-1")} at B facing west{entry}")
    == "none"
}

const up_as = "entry Up at A facing east as "

test "an entry may list names for its trains" {
  expect parse(fork + up_as + "101 1A07 as Up  # 105").entries[0].timetable
    == ["101", "1A07", "as", "Up"]
  expect mistake_in(up_as + each("", "# 101")) == "5: expected a name after as"
  expect mistake_in("entry Up at A facing east 101").starts_with("5: expected: entry NAME at")
  expect mistake_in(up_as + "101 a=b") == "5: a name can't have = in it, as a=b does"
  expect mistake_in(up_as + "10\u{200b}1").ends_with("which can't be seen")
}

test "a name is listed only once, and no train line has it" {
  expect mistake_in(up_as + "101 103 101") == "5: there's already a train named 101"
  expect mistake_in(up_as + "\u{e9} e\u{301}") == "5: there's already a train named \u{e9}"
  expect mistake_in(up_as + "101 103\nentry Down at B facing west as 102 103")
    == "6: there's already a train named 103"
  expect mistake_in(up_as + "101 Pilot\ntrain Pilot at B facing west")
    == "6: there's already a train named Pilot"
  expect mistake_in(up_as + "1") == "4: there's already a train named 1"
}

test "a listed name can't be a numbered one, of an entry on any line" {
  down = "entry Down at B facing west" + each("", " as 102")
  taken = each("Up-1", "Down-2", "Down-123456789012345678901234567890")
  message = "a train can't be named {taken}, since an arrival could be"
  expect mistake_in("{up_as}101 {taken}\n{down}") == "5: {message}"
  expect mistake_in("{down}\n{up_as}101 {taken}") == "6: {message}"
  expect mistake_in("{up_as}Down Down-0 Down-01 Branch-1\n{down}") == "none"
}
