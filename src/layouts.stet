// What a caller declares about a file. It's plain data, which Format.new checks.
part proofs/listing

import ./numbers { Padding }
import ./pictures { Cell, Picture }
import ./promises {
  balancing_at, is_amount, header_at, is_given, is_key, level_covered, limits_at, measure_in,
  trailer_at,
}
import ./tallies { can_measure }
import ./values { Value }

pub data FileLayout {
  details: List<Layout>,     // The kinds of line that records are written as.
  groups: List<Group> = [],  // From the outside in.
  header: Layout? = none,
  balancing: List<Layout> = [],  // Lines that balance the whole file, as a Group's do.
  trailer: Layout? = none,
  values: List<Text> = [],   // Names whose values are given once for the whole file.
  limits: List<Limit> = [],  // A file that would go beyond one is refused.
  blocks: Blocks? = none,
  line_ending: LineEnding = :lf,
}

// One level of grouping, such as a batch. Records share a group if they have equal values for all
// of its keys. A supplied field that's named after a key shows it, on any line inside the group.
// Each record has to give every key, except one that an optional field shows.
pub data Group {
  name: Text,
  keys: List<Text> = [],
  header: Layout? = none,
  // Lines that follow the group's records, such as an offset. Each has one `balance` field.
  balancing: List<Layout> = [],
  trailer: Layout? = none,
  // A new group starts at these, as it does where a field would overflow.
  limits: List<Limit> = [],
}

// The furthest from zero that a count or a total may go. `most` is a number. A total is held to it
// both with the balancing lines and without them.
pub data Limit { measure: Measure, most: Value }

// Fills the end of the file with `filler`, up to a multiple of `lines` lines. No count includes the
// filler, apart from a block count.
pub data Blocks { lines: Int, filler: Layout }

// What follows each line, including the last.
pub table LineEnding | characters: Str {
  lf                 | "\n"
  crlf               | "\r\n"
  nothing            | ""
}

// One kind of line. Columns that no field covers are blank.
pub data Layout { name: Text, length: Int, fields: List<Field> }

// Columns are counted from 1, and `last` is included, as file specifications give them.
pub data Field { name: Text, first: Int, last: Int, picture: Picture, source: Source = :supplied }

// Where a field's value comes from.
pub type Source =
  | supplied
  | optional(Padding)
  | fixed(Value)
  | summary(Measure)
  | hash(Measure)
  | sequence(Sequence)
  | block_count
  | balance(Balance)

// The total of the selected detail lines' `field`. With no field, it's a count of the selection.
pub data Measure { of: Selection, field: Text? = none }

// What a count or a total covers.
pub type Selection =
  | details                   // Every detail line.
  | lines                     // Every line, including headers and trailers.
  | named(List<Text>)         // The lines of these layouts, and the groups of these names.
  | having(Text, List<Text>)  // The detail lines whose field is written as one of these texts.

// Numbers the selection from `start`, and again from `start` in each `within`. If `of` is none, it
// numbers the lines of the field's own layout.
pub data Sequence { within: Scope, of: Selection?, start: u64 }

pub type Scope = file | group(Text) | record

// A balancing line's amount: the total of `field` on the selected lines of the caller's records.
pub data Balance { of: Selection, field: Text, is_reversed: Bool }

// Which lines a count or a total can take in.
internal type Reach =
  | level(Size)  // All but the balancing lines of the groups that are further out than this level.
  | own_lines    // The caller's own lines, and no balancing line.
  | line(Text)   // Just the line that has this layout.

// Lets the value be left out, and the columns are then filled with `padding`.
pub fn Field.optional(take self, padding: Padding = :spaces) -> Field {
  Field { ..self, source: :optional(padding) }
}

// Gives the field the same value on every line.
pub fn Field.fixed(take self, take value: Value) -> Field {
  Field { ..self, source: :fixed(value) }
}

// Makes the field a count. In a header or a trailer it covers that group or the file, and in a
// detail line it covers that record. In a balancing line it covers just that line.
pub fn Field.count(take self, take of: Selection = :details) -> Field {
  Field { ..self, source: :summary(Measure { of }) }
}

// Makes the field the total of a detail field. It covers what a count in its place would.
pub fn Field.total(take self, field: Str, take of: Selection = :details) -> Field {
  Field { ..self, source: :summary(Measure { of, field }) }
}

// Makes the field a checksum: as many of a total's last digits as it has columns for. It can't
// overflow, so it never starts a new group. It has no sign, so a negative total is reported.
pub fn Field.hash_total(take self, field: Str, take of: Selection = :details) -> Field {
  Field { ..self, source: :hash(Measure { of, field }) }
}

// Makes the field a sequence number. It shows the number of the latest thing that `of` selects, up
// to and including this line. So with `of: :named(["batch"])`, every line of a batch can show the
// batch's number.
pub fn Field.sequence(
  take self,
  take within: Scope = :file,
  take of: Selection? = none,
  start: u64 = 1,
) -> Field {
  Field { ..self, source: :sequence(Sequence { within, of, start }) }
}

// Makes the field the count of the file's blocks. It goes in the file's header or trailer.
pub fn Field.block_count(take self) -> Field { Field { ..self, source: :block_count } }

// Makes the field the amount of a balancing line. It's the total of a detail field over the group's
// records, and never includes a balancing line. If it's zero, the line is left out.
pub fn Field.balance(
  take self,
  field: Str,
  take of: Selection = :details,
  is_reversed: Bool = false,
) -> Field {
  Field { ..self, source: :balance(Balance { of, field, is_reversed }) }
}

internal fn Limit.name(self) -> Text {
  if @measure.field is some(field) { "total of {field}" } else { "count" }
}

// Returns a reach for each sum that has to be within a limit on the groups at `level`. A total has
// two, or a contra could hide how much the caller's own lines come to.
internal fn Limit.reaches(self, level: Size) -> List<Reach> {
  if @measure.field is none { [:level(level)] } else { [:level(level), :own_lines] }
}

// Returns the groups, with the whole file as one around them and a single record as one inside.
internal fn FileLayout.levels(self) -> List<Group> {
  claim result.size == @groups.size + 2
  claim every level, group in result {
    group.header == header_at(self, level)
      and group.balancing == balancing_at(self, level)
      and group.trailer == trailer_at(self, level)
      and group.limits == limits_at(self, level)
  }

  file = Group {
    name: "file",
    header: @header,
    balancing: @balancing,
    trailer: @trailer,
    limits: @limits,
  }

  [file] + @groups + [Group { name: "record" }]
}

// Returns the detail layouts, then the balancing layouts, and then all the others.
internal fn FileLayout.all_layouts(self) -> List<Layout> {
  claim result == @listed()

  var layouts = @details + @all_balancing()
  for level, group in @levels() {
    invariant layouts == @listed_before(level)

    layouts.append(group.edges())
  }

  if @blocks is some(blocks) { layouts.push(blocks.filler) }
  layouts
}

internal fn FileLayout.all_balancing(self) -> List<Layout> {
  claim result == @listed_balancing()

  var layouts = copy @balancing
  for group in @groups { layouts.extend(group.balancing) }
  layouts
}

// Returns the balancing layouts of the file, which is level 0, or of a declared group.
internal fn FileLayout.balancing_of(self, level: Size) -> [Layout] {
  if level == 0 { @balancing } else { @groups[level - 1].balancing }
}

// Returns the detail layouts, and the balancing layouts that count as details within this reach.
internal fn FileLayout.details_in(self, reach: Reach) -> List<Layout> {
  claim result == promises.details_in(self, reach)

  @details + @all_balancing().filter(layout => @reaches(reach, layout))
}

internal fn FileLayout.reaches(self, reach: Reach, layout: Layout) -> Bool {
  claim result == promises.reaches(self, reach, layout)

  match reach {
    :level(level) => not @is_balancing_outside(level, layout)
    :own_lines => not @is_balancing(layout)
    :line(name) => layout.name == name
  }
}

// Whether the layout is a balancing line of the file or a group, further out than `level`.
fn FileLayout.is_balancing_outside(self, level: Size, layout: Layout) -> Bool {
  claim result == any outer in 0..level { balancing_at(self, outer).has(layout) }

  if level == 0 { return false }
  @balancing.has(layout) or @groups.first_items(level - 1).any(group => group.balancing.has(layout))
}

internal fn FileLayout.is_balancing(self, layout: Layout) -> Bool {
  claim result == promises.is_balancing(self, layout)

  @is_balancing_outside(@groups.size + 1, layout)
}

// Returns whichever of a header and a trailer the group has.
internal fn Group.edges(self) -> List<Layout> {
  claim result == if_any(@header) + if_any(@trailer)

  [@header, @trailer].filter_map(edge => edge)
}

// Returns the layouts of the lines that the writer adds to the group.
internal fn Group.added_layouts(self) -> List<Layout> { @edges() + @balancing }

// Returns the innermost level that a layout's lines are in.
internal fn FileLayout.level_of(self, layout: Layout) -> Size {
  claim result < @groups.size + 2
  claim if have_distinct_names(@listed()) {
    every level in 0..@groups.size + 2 { not @has_at(level, layout) or result == level }
  }

  proof if have_distinct_names(@listed()) { names_tell_levels(self) }
  levels = @levels()
  levels.find_where(group => group.added_layouts().any(added => added.name == layout.name))
    else (levels.size - 1)
}

// Returns the level that a sequence restarts at, or none if there's no such group.
internal fn FileLayout.level_of_scope(self, scope: Scope) -> Size? {
  match scope {
    :file => 0
    :group(name) => 1 + try @groups.find_where(group => group.name == name)
    :record => @groups.size + 1
  }
}

// Returns the level of the groups that a computed field is worked out afresh for.
internal fn FileLayout.level_covered(self, layout: Layout, field: Field) -> Size? {
  claim if result is some(covered) { covered < @groups.size + 2 }
  claim if have_distinct_names(@listed()) and result is some(covered) {
    every level in 0..@groups.size + 2 {
      not @has_at(level, layout)
        or covered
          == if field.source is :block_count {
            level
          } else {
            level_covered(self, layout, field, level)
          }
    }
  }

  :sequence(sequence) = field.source else return @level_of(layout)
  if @is_for_own_line(layout, field) { @level_of(layout) } else { @level_of_scope(sequence.within) }
}

// Returns the lines that a computed field can take in, if it covers the groups at `level`.
internal fn FileLayout.reach_of(self, layout: Layout, field: Field, level: Size) -> Reach {
  claim result == promises.reach_of(self, layout, field, level)

  if field.is_amount() { return :own_lines }
  if @is_for_own_line(layout, field) { :line(layout.name) } else { :level(level) }
}

// Whether the field covers just the balancing line that it's on. A group has at most one such line,
// so the field is worked out for the group, and reaches nothing else in it.
fn FileLayout.is_for_own_line(self, layout: Layout, field: Field) -> Bool {
  @is_balancing(layout) and match field.source {
    :summary(_) | :hash(_) => true
    :sequence(sequence) => sequence.within is :record
    :supplied | :optional(_) | :fixed(_) | :block_count | :balance(_) => false
  }
}

internal fn Layout.find(self, name: Str) -> Size? {
  @fields.find_where(field => field.name == name)
}

internal fn Layout.has_required(self, name: Str) -> Bool {
  @fields.any(field => field.name == name and field.source is :supplied)
}

internal fn Layout.has_optional(self, name: Str) -> Bool {
  @fields.any(field => field.name == name and field.source is :optional(_))
}

// Returns what a computed field counts or adds up, and none for any other field.
internal fn Layout.measure_of(self, field: Field) -> Measure? {
  claim result == if is_given(field) { none } else { some(measure_in(self, field)) }

  match field.source {
    :summary(measure) | :hash(measure) => measure
    :sequence(sequence) => Measure { of: sequence.of else :named([@name]) }
    :block_count => Measure { of: :lines }
    :balance(balance) => Measure { of: balance.of, field: balance.field }
    :supplied | :optional(_) | :fixed(_) => none
  }
}

internal fn Field.width(self) -> Size { @last - @first + 1 }

internal fn Field.is_supplied(self) -> Bool { @source is :supplied | :optional(_) }

internal fn Field.is_computed(self) -> Bool { not @is_supplied() and @source is not :fixed(_) }

internal fn Field.is_amount(self) -> Bool { @source is :balance(_) }

internal fn Field.is_reversed(self) -> Bool { @source is :balance(it) and it.is_reversed }

internal fn Field.is_within(self, length: Int) -> Bool { 1 <= @first <= @last <= length }

internal fn Field.overlaps(self, other: Field) -> Bool {
  @first <= other.last and other.first <= @last
}

internal fn Field.encode(self, value: Value) -> Cell { @picture.encode(value, @width()) }

// Whether a supplied or fixed field's columns could ever read as `text`, which is as wide as them.
internal fn Field.can_show(self, text: Str) -> Bool {
  match @source {
    :fixed(value) => (@encode(value) catch _ { return false }).bytes == text.bytes
    :optional(padding) if text.bytes.all(byte => byte == padding.byte) => true
    else => @picture.can_show(text)
  }
}

// Whether each field has columns of its own, inside the line.
internal spec fn Layout.is_sound(self) -> Bool {
  every i, field in @fields {
    1 <= field.first <= field.last <= @length
      and field.can_show_zero()
      and every other in @fields[..i] { other.last < field.first or field.last < other.first }
  }
}

// Whether the field stays blank until every line is in its place. An amount doesn't, since it
// decides whether its line is written.
internal spec fn Field.is_filled_in_later(self) -> Bool {
  @source is :summary(_) | :hash(_) | :sequence(_) | :block_count
}

// Whether a number field has room for zero, and has decimal places to go after any mark.
internal spec fn Field.can_show_zero(self) -> Bool {
  opaque

  :number(picture) = @picture else return true
  numbers.fits(0, @last - @first + 1, picture) and (picture.mark is :implied or picture.places > 0)
}
