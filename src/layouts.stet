// What a caller declares about a file. It's plain data, which Format.new checks.
import ./numbers { Padding }
import ./pictures { Cell, Picture }
import ./values { Value }

pub data FileLayout {
  details: List<Layout>,     // The kinds of line that records are written as.
  groups: List<Group> = [],  // From the outside in.
  header: Layout? = none,
  trailer: Layout? = none,
  values: List<Text> = [],  // Names whose values are given once for the whole file.
  line_ending: LineEnding = :lf,
}

// One level of grouping, such as a batch. Records share a group if they have equal values for all
// of its keys. A field that's named after a key shows it, on any line inside the group.
pub data Group {
  name: Text,
  keys: List<Text> = [],
  header: Layout? = none,
  trailer: Layout? = none,
}

// What follows each line, including the last.
pub table LineEnding | characters: Str {
  lf                 | "\n"
  crlf               | "\r\n"
  nothing            | ""
}

// One kind of line. Columns that no field covers are blank.
pub data Layout { name: Text, length: Int, fields: List<Field> }

// Columns are counted from 1, and `last` is included, as file specifications give them.
pub data Field { name: Text, first: Int, last: Int, picture: Picture, source: Source = :supplied }

// Where a field's value comes from.
pub type Source = supplied | optional(Padding) | fixed(Value)

// Lets the value be left out, and the columns are then filled with `padding`.
pub fn Field.optional(take self, padding: Padding = :spaces) -> Field {
  Field { ..self, source: :optional(padding) }
}

// Gives the field the same value on every line.
pub fn Field.fixed(take self, take value: Value) -> Field {
  Field { ..self, source: :fixed(value) }
}

// Returns the groups, with the whole file as one around them and a single record as one inside.
internal fn FileLayout.levels(self) -> List<Group> {
  [Group { name: "file", header: @header, trailer: @trailer }]
    + @groups
    + [Group { name: "record" }]
}

// Returns the detail layouts, and then all the others.
internal fn FileLayout.all_layouts(self) -> List<Layout> {
  @details + @levels().flat_map(group => group.edges())
}

// Returns whichever of a header and a trailer the group has.
internal fn Group.edges(self) -> List<Layout> { [@header, @trailer].filter_map(edge => edge) }

internal fn Field.width(self) -> Size { @last - @first + 1 }

internal fn Field.is_supplied(self) -> Bool { @source is :supplied | :optional(_) }

internal fn Field.is_within(self, length: Int) -> Bool { 1 <= @first <= @last <= length }

internal fn Field.overlaps(self, other: Field) -> Bool {
  @first <= other.last and other.first <= @last
}

internal fn Field.encode(self, value: Value) -> Cell { @picture.encode(value, @width()) }
