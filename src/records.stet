// What a caller supplies to be written.
import ./values { Value }

// One or more detail lines that stay together, such as a payment and its addenda.
pub type Record { pub readonly details: List<Detail> } where details.size >= 1

// The values for one line, by their names.
pub data Detail { layout: Text, values: List<(Text, Value)> }

pub fn Record.new(layout: Str, take values: List<(Text, Value)>) -> Record {
  Record { details: [Detail { layout, values }] }
}

// Adds a line to the end of the record.
pub fn Record.followed_by(take self, layout: Str, take values: List<(Text, Value)>) -> Record {
  @details.push(Detail { layout, values })
  self
}

// A record's grouping keys are among the values of its first line.
internal fn Record.key(self, name: Str) -> read Value? {
  claim result == value_in(@details[0].values, name)

  (try @details[0].values.first_where(((given, _)) => given == name)).1
}

// The first of the values that has this name.
internal spec fn value_in(values: [(Text, Value)], name: Str) -> Value? {
  values[try values.find_where(pair => pair.0 == name)].1
}

// Whether two records have equal values for these keys, or both leave them out.
internal spec fn Record.has_keys_of(self, other: Record, names: [Text]) -> Bool {
  every name in names {
    value_in(@details[0].values, name) == value_in(other.details[0].values, name)
  }
}
