// The sample junctions, for every module's tests.
import ./layout { Layout }
import ./notation

const files = embed "../samples/"

pub fn text(name: Str) -> Text {
  (_, contents) =
    files.first_where(((file, _)) => file == "{name}.txt") else panic("no such sample")
  contents.utf8() else panic("a sample is text")
}

pub fn junction(name: Str) -> Layout { notation.parse(text(name)) }

// Changes one byte of a sample, or cuts it off there.
test "a damaged layout is read or refused, with no panic" (position: u16, new_byte: u8?) {
  var damaged = copy text("passing-loop").bytes
  at = Int(position) % damaged.size
  if new_byte is some(byte) { damaged[at] = byte } else { damaged.truncate(at) }
  _ = notation.parse(damaged.utf8_lossy()) catch e {
    expect not e.message.is_empty()
    return
  }
}
