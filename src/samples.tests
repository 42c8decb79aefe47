// The sample junctions, for every module's tests.
import ./layout { Heading, Layout, Place, RouteId, SectionId }
import ./notation

const files = embed "../samples/"

pub fn names() -> List<Text> { files.map(((file, _)) => "{file.trim_suffix(".txt")}") }

pub fn text(name: Str) -> Text {
  (_, contents) =
    files.first_where(((file, _)) => file == "{name}.txt") else panic("no such sample")
  contents.utf8() else panic("a sample is text")
}

pub fn load(name: Str) -> Layout { notation.parse(text(name)) }

// The passing loop is open at both ends, and has one train of its own.
pub fn open_loop() -> Text {
  lines = text("passing-loop").lines().filter(line => not line.starts_with("train "))
  lines.join("\n") + "\n" + """
    entry FromWest at West facing east
    exit at West facing west
    entry FromEast at East facing west
    exit at East facing east
    train Red at Loop facing west
    """
}

// These let a test speak of a junction by its names.
pub fn section(junction: Layout, name: Str) -> SectionId {
  junction.sections.find_where(it => it.name == name) else panic("no such section")
}

pub fn route(junction: Layout, name: Str) -> RouteId {
  junction.routes.find_where(it => it.name == name) else panic("no such route")
}

pub fn place(junction: Layout, name: Str, heading: Heading) -> Place {
  Place { section: section(junction, name), heading }
}

// Changes one byte of a sample, or cuts it off there.
test "a damaged layout is read or refused, with no panic" (position: u16, new_byte: u8?) {
  var damaged = copy text("passing-loop").bytes
  at = Int(position) % damaged.size
  if new_byte is some(byte) { damaged[at] = byte } else { damaged.truncate(at) }
  _ = notation.parse(damaged.utf8_lossy()) catch e {
    expect not e.message.is_empty()
    return
  }
}
