// What a spreadsheet's heading or row label means. That goes by its words, and never by the
// numbers beside it.
import unicode

pub type Meaning = time | total | other

pub fn meaning(label: Str) -> Meaning {
  words = label.cut('(').0.cut(',').0
  match unicode.name_key(words) {
    "hour" | "hours" | "hour of day" | "time" | "date" | "datetime" | "timestamp" => :time
    "total" | "grand total" => :total
    else => :other
  }
}

// A column with such a heading isn't a division, so a division can't be given it as a name.
pub fn is_reserved(name: Str) -> Bool { meaning(name) != :other }
