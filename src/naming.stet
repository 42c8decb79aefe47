// What trains are called. The arrivals at entry Up are Up-1, Up-2 and so on.
import ./layout { EntryId, Layout, TrainId }

pub data Arrival { entry: EntryId, number: Size }

pub type Name =
  | own(TrainId)
  | arrival(Arrival)
  | far_off(Text)  // An arrival whose number is more than any list of events is long.

pub fn Name.spell(self, junction: Layout) -> Text {
  match self {
    :own(train) => junction.trains[train].name
    :arrival(it) => "{junction.entries[it.entry].name}-{it.number}"
    :far_off(word) => word
  }
}

// Returns none if no arrival could ever have this name.
pub fn read_arrival(junction: Layout, word: Str) -> Name? {
  (entry_name, some(digits)) = word.cut_last('-') else return none
  entry = try junction.entries.find_where(it => it.name == entry_name)
  if digits.is_empty() or digits.starts_with("0") or not digits.bytes.all(c => c.is_digit()) {
    return none
  }

  fitting = digits.to_int() else return :far_off(word)
  number = Size.of(fitting) else return :far_off(word)
  :arrival(Arrival { entry, number })
}
