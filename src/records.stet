// What a caller supplies to be written.
import ./values { Value }

// One or more detail lines that stay together, such as a payment and its addenda.
pub type Record { pub readonly details: List<Detail> } where details.size >= 1

// The values for one line, by their names.
pub data Detail { layout: Text, values: List<(Text, Value)> }

pub fn Record.new(layout: Str, take values: List<(Text, Value)>) -> Record {
  Record { details: [Detail { layout, values }] }
}

// Adds a line to the end of the record.
pub fn Record.followed_by(take self, layout: Str, take values: List<(Text, Value)>) -> Record {
  @details.push(Detail { layout, values })
  self
}

// A record's grouping keys are among the values of its first line.
internal fn Record.key(self, name: Str) -> read Value? {
  (try @details[0].values.first_where(((given, _)) => given == name)).1
}
