// What trains are called. The arrivals at entry Up are Up-1, Up-2 and so on. If its line lists
// names, they also take those in turn, so a listed name comes round again and a number never does.
import ./layout { EntryId, Layout, TrainId }

pub data Arrival { entry: EntryId, number: Size }

// One name in an entry's timetable.
pub data Listing { entry: EntryId, position: Size }

pub type Name =
  | own(TrainId)
  | arrival(Arrival)
  | listed(Listing)
  | far_off(Text)  // An arrival whose number is more than any list of events is long.

pub fn Name.spell(self, junction: Layout) -> Text {
  match self {
    :own(train) => junction.trains[train].name
    :arrival(it) => "{junction.entries[it.entry].name}-{it.number}"
    :listed(it) => junction.entries[it.entry].timetable[it.position]
    :far_off(word) => word
  }
}

// The name that an arrival goes by, which is a listed one if its entry has any.
pub fn Arrival.name(self, junction: Layout) -> Name {
  size = junction.entries[@entry].timetable.size
  if size == 0 { return :arrival(self) }
  :listed(Listing { entry: @entry, position: (@number - 1).floor_mod(size) })
}

// Returns none if this isn't a numbered name, such as Up-1, of one of the layout's entries.
pub fn read_arrival(junction: Layout, word: Str) -> Name? {
  (entry_name, some(digits)) = word.cut_last('-') else return none
  entry = try junction.entries.find_where(it => it.name == entry_name)
  if digits.is_empty() or digits.starts_with("0") or not digits.bytes.all(c => c.is_digit()) {
    return none
  }

  fitting = digits.to_int() else return :far_off(word)
  number = Size.of(fitting) else return :far_off(word)
  :arrival(Arrival { entry, number })
}
