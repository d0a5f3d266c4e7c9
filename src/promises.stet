// What `Format.write` promises, in terms of what the caller gave it and the text that comes back.
// Only claims use this, and it calls none of the writer's code.
import ./entries { Entry, Mark, marks_of }
import ./layouts { Field, FileLayout, Layout, Limit, Measure }
import ./numbers
import ./pictures
import ./reading { number_in }
import ./records { Detail, Record, value_in }
import ./results { File, Line, Place }
import ./values { Value }

// All that the caller gave.
internal spec data Job { file: FileLayout, records: [Record], values: [(Text, Value)] }

// Whether the file is right for the job. A group needn't have a header or a trailer, so the text
// alone may not say where it begins and ends. The entries are the file's lines with those places
// marked.
internal spec fn Job.is_done_by(self, file: File) -> Bool {
  @has_good_names() and file.line_ending == @file.line_ending and any entries: List<Entry> {
    @is_laid_out_as(entries)
      and @has_lines(file.lines, entries)
      and @has_right_numbers(entries)
      and @is_within_limits(entries)
  }
}

// Whether there's a cause to refuse the job: a bad value, or else a way to lay it out in which a
// computed field doesn't fit or a group is beyond a limit.
internal spec fn Job.may_be_refused(self) -> Bool {
  not @has_good_values() or any entries: List<Entry> { @overflows_as(entries) }
}

internal spec fn Job.overflows_as(self, entries: [Entry]) -> Bool {
  @is_laid_out_as(entries)
    and @is_split_in_time(entries)
    and not (@do_numbers_fit(entries) and @is_within_limits(entries))
}

internal spec fn Job.is_laid_out_as(self, entries: [Entry]) -> Bool {
  @is_outline(marks_of(entries)) and every entry in entries { @has_right_text(entry) }
}

// The file is level 0, the declared groups follow, and a single record is the last level.
internal spec fn Job.record_level(self) -> Int { @file.groups.size + 1 }

internal spec fn Job.line_count(self, record: Int) -> Int {
  if 0 <= record < @records.size { @records[record].details.size } else { 0 }
}

// What the declaration says.

internal spec fn header_at(file: FileLayout, level: Int) -> Layout? {
  if level == 0 { file.header } else { (try file.groups.get(level - 1)).header }
}

internal spec fn trailer_at(file: FileLayout, level: Int) -> Layout? {
  if level == 0 { file.trailer } else { (try file.groups.get(level - 1)).trailer }
}

internal spec fn limits_at(file: FileLayout, level: Int) -> [Limit] {
  if level == 0 { return file.limits }
  if file.groups.get(level - 1) is some(group) { group.limits } else { [] }
}

internal spec fn find_detail(file: FileLayout, name: Str) -> Int? {
  file.details.find_where(layout => layout.name == name)
}

internal spec fn is_key(file: FileLayout, name: Str) -> Bool {
  any group in file.groups { group.keys.has(name) }
}

// Whether a detail line takes a value of this name for itself.
internal spec fn is_own_value(file: FileLayout, layout: Layout, name: Str) -> Bool {
  not file.values.has(name) and not is_key(file, name) and any field in layout.fields {
    field.name == name and field.source is :supplied | :optional(_)
  }
}

// The outline: which group each line is in.

// Whether the marks open and close the groups in a proper nest, with each line of each record in it
// exactly once, and only in groups that have its keys.
internal spec fn Job.is_outline(self, marks: [Mark]) -> Bool {
  @begins_outline(marks)
    and marks.last() is some(:closing(0, _))
    and every record in 0..@records.size {
      every line in 0..@line_count(record) { times_written(marks, record, line) == 1 }
    }
}

internal spec fn times_written(marks: [Mark], record: Int, line: Int) -> Int {
  marks.count(mark => mark.is_line(record, line))
}

internal spec fn Job.begins_outline(self, marks: [Mark]) -> Bool {
  mark = marks.last() else return true
  before = marks[..marks.size - 1]
  @begins_outline(before)
    and @exists(mark)
    and @has_right_keys(mark, before)
    and if before.last() is some(previous) {
      @may_follow(previous, mark)
    } else {
      mark is :opening(0, _)
    }
}

// Only the file has no first record.
internal spec fn Job.exists(self, mark: Mark) -> Bool {
  match mark {
    :opening(level, first) | :closing(level, first) => if first is some(record) {
      1 <= level <= @record_level() and record < @records.size
    } else {
      level == 0
    }
    :detail(record, line) => line < @line_count(record)
  }
}

// A group starts with its first record, and a record's lines are together and in order.
internal spec fn Job.may_follow(self, mark: Mark, next: Mark) -> Bool {
  match mark {
    :opening(_, none) => next is :opening(1, _) | :closing(0, _)
    :opening(level, some(record)) => if level < @record_level() {
      next is :opening(inner, first) and inner == level + 1 and first == some(record)
    } else {
      next.is_line(record, 0)
    }
    :detail(record, line) => if line + 1 < @line_count(record) {
      next.is_line(record, line + 1)
    } else {
      next is :closing(level, _) and level == @record_level()
    }
    :closing(level, _) => level > 0 and match next {
      :opening(other, _) => other == level
      :closing(outer, _) => outer == level - 1
      :detail(_, _) => false
    }
  }
}

// A header and a trailer show the keys of their group's first record. So a closing has to name the
// same record as its opening, and each record in between has to have that one's keys.
internal spec fn Job.has_right_keys(self, mark: Mark, before: [Mark]) -> Bool {
  match mark {
    :opening(_, _) => true
    :closing(level, first) => first == first_record(before, level)
    :detail(record, _) => every level in 1..@record_level() {
      first_record(before, level) is some(first) and @share_keys(first, record, level)
    }
  }
}

// Where the group at `level` that's around a mark starts, at its opening.
internal spec fn group_start(marks: [Mark], level: Int, at: Int) -> Int {
  require 0 <= at < marks.size

  claim 0 <= result <= at

  if at == 0 or marks[at].opens(level) { at } else { group_start(marks, level, at - 1) }
}

// Where that group ends, just past its closing.
internal spec fn group_end(marks: [Mark], level: Int, at: Int) -> Int {
  require 0 <= at < marks.size
  decreases marks.size - at

  claim at < result <= marks.size

  if at + 1 == marks.size or marks[at].closes(level) {
    at + 1
  } else {
    group_end(marks, level, at + 1)
  }
}

// The first record of the latest group to open at `level`.
internal spec fn first_record(marks: [Mark], level: Int) -> Size? {
  last = try marks.last()
  if last is :opening(opened, first) and opened == level { return first }
  first_record(marks[..marks.size - 1], level)
}

// Whether two records have the same keys for the group at `level`, and for all those around it.
internal spec fn Job.share_keys(self, a: Int, b: Int, level: Int) -> Bool {
  0 <= a < @records.size and 0 <= b < @records.size and every depth, group in @file.groups {
    depth >= level or @records[a].has_keys_of(@records[b], group.keys)
  }
}

// The lines: which layout each mark has, and what its supplied and fixed fields show.

// Whether the lines are those of the entries, and then just enough filler to end a block.
internal spec fn Job.has_lines(self, lines: [Line], entries: [Entry]) -> Bool {
  written = with_text(entries)
  written.size <= lines.size
    and (every at, entry in written { @is_line_of(lines[at], entry) })
    and if @file.blocks is some(blocks) {
      lines.size - written.size < blocks.lines
        and lines.size % blocks.lines == 0
        and every line in lines[written.size..] { @is_filler(line, blocks.filler) }
    } else {
      lines.size == written.size
    }
}

internal spec fn with_text(entries: [Entry]) -> [Entry] {
  entries.filter(entry => entry.row is not none)
}

internal spec fn Job.is_line_of(self, line: Line, entry: Entry) -> Bool {
  entry.row is some(row)
    and line.text.bytes == row.bytes
    and @layout_at(entry.mark) is some(layout)
    and line.layout == layout.name
    and is_place_of(line.place, entry.mark)
}

internal spec fn Job.is_filler(self, line: Line, filler: Layout) -> Bool {
  line.layout == filler.name
    and line.place is :file
    and @shows_values(:closing(0, none), filler, line.text.bytes)
}

internal spec fn Job.has_right_text(self, entry: Entry) -> Bool {
  layout = @layout_at(entry.mark) else return entry.row is none and entry.mark is not :detail(_, _)
  entry.row is some(row) and @shows_values(entry.mark, layout, row.bytes)
}

// It's none for a group that has no header, or no trailer.
internal spec fn Job.layout_at(self, mark: Mark) -> Layout? {
  match mark {
    :opening(level, _) => header_at(@file, level)
    :closing(level, _) => trailer_at(@file, level)
    :detail(record, line) => {
      detail = try (try @records.get(record)).details.get(line)
      @file.details[try find_detail(@file, detail.layout)]
    }
  }
}

internal spec fn is_place_of(place: Place, mark: Mark) -> Bool {
  match mark {
    :opening(_, first) | :closing(_, first) => if first is some(record) {
      place is :group(its) and its == record
    } else {
      place is :file
    }
    :detail(record, line) =>
      place is :record(its_record, its_line) and its_record == record and its_line == line
  }
}

// A line shows its own values, its record's keys and the file's values.
internal spec fn Job.value_at(self, mark: Mark, name: Str) -> Value? {
  match mark {
    :opening(_, none) | :closing(_, none) => value_in(@values, name)
    :opening(_, some(record)) | :closing(_, some(record)) => @shared_value(record, name)
    :detail(record, line) => {
      detail = try (try @records.get(record)).details.get(line)
      value_in(detail.values, name) else @shared_value(record, name)
    }
  }
}

internal spec fn Job.shared_value(self, record: Int, name: Str) -> Value? {
  first_line = (try @records.get(record)).details[0]
  if is_key(@file, name) and value_in(first_line.values, name) is some(key) { return key }
  value_in(@values, name)
}

internal spec fn Job.shows_values(self, mark: Mark, layout: Layout, text: [u8]) -> Bool {
  text.size == layout.length and every field in layout.fields {
    shows_value(field, columns(text, field), @value_at(mark, field.name))
  }
}

// `given` is the value that has the field's name, if there is one.
internal spec fn shows_value(field: Field, columns: [u8], given: Value?) -> Bool {
  opaque

  units = units_in(field, columns)
  match field.source {
    :fixed(value) => pictures.shows(field.picture, columns, units, value)
    :supplied => given is some(value) and pictures.shows(field.picture, columns, units, value)
    :optional(padding) => if given is some(value) {
      pictures.shows(field.picture, columns, units, value)
    } else {
      every byte in columns { byte == padding.byte }
    }
    :summary(_) | :hash(_) | :sequence(_) | :block_count => true
  }
}

internal spec fn is_given(field: Field) -> Bool {
  field.source is :supplied | :optional(_) | :fixed(_)
}

internal spec fn columns(text: [u8], field: Field) -> [u8] {
  if 1 <= field.first <= field.last <= text.size { text[field.first - 1..field.last] } else { [] }
}

// The number that a field's columns have, without its decimal point. A blank field counts as 0.
internal spec fn units_in(field: Field, columns: [u8]) -> Int {
  opaque

  :number(picture) = field.picture else return 0
  number_in(columns, picture.sign) else 0
}

// Whether no count, total or sequence is too much for a group that could have been split.
internal spec fn Job.is_split_in_time(self, entries: [Entry]) -> Bool {
  every at in 0..entries.size {
    @has_room_on_line(entries, at) and @has_room_in_limits(entries, at)
  }
}

internal spec fn Job.has_room_on_line(self, entries: [Entry], at: Int) -> Bool {
  require 0 <= at < entries.size

  mark = entries[at].mark
  layout = @layout_at(mark) else return true
  every field in layout.fields {
    is_given(field)
      or not @can_split(marks_of(entries), level_covered(@file, field, @level_at(mark)), at)
      or not calls_for_split(field, @number_at(layout, field, entries, at))
  }
}

// A hash total never does, and nor does a negative sequence, or a negative total that has no sign.
internal spec fn calls_for_split(field: Field, number: Int) -> Bool {
  :number(picture) = field.picture else return false
  if field.source is :hash(_) { return false }
  if number < 0 and (picture.sign is :unsigned or field.source is :sequence(_)) { return false }
  not fits_number(field, number)
}

internal spec fn Job.has_room_in_limits(self, entries: [Entry], at: Int) -> Bool {
  require 0 <= at < entries.size

  marks = marks_of(entries)
  :opening(level, _) = marks[at] else return true
  not @can_split(marks, level, at) or every limit in limits_at(@file, level) {
    most_units(@file, limit) is some(most)
      and -most <= @shares(limit.measure, entries)[at..group_end(marks, level, at)].sum() <= most
  }
}

// Whether a group at `level` could have been split, because it has more than one record.
internal spec fn Job.can_split(self, marks: [Mark], level: Int, at: Int) -> Bool {
  require 0 <= at < marks.size

  1 <= level < @record_level()
    and @records_in(marks[group_start(marks, level, at)..group_end(marks, level, at)]) > 1
}

internal spec fn Job.records_in(self, marks: [Mark]) -> Int {
  marks.count(mark => mark.opens(@record_level()))
}

// The computed fields: what they show, and what each entry adds to them, going by its text.

internal spec fn Job.has_right_numbers(self, entries: [Entry]) -> Bool {
  every at, entry in entries {
    if @layout_at(entry.mark) is some(layout) {
      every field in layout.fields { is_given(field) or @shows_number(layout, field, entries, at) }
    } else {
      true
    }
  }
}

internal spec fn Job.do_numbers_fit(self, entries: [Entry]) -> Bool {
  every at, entry in entries {
    if @layout_at(entry.mark) is some(layout) {
      every field in layout.fields {
        is_given(field) or fits_number(field, @number_at(layout, field, entries, at))
      }
    } else {
      true
    }
  }
}

internal spec fn fits_number(field: Field, number: Int) -> Bool {
  field.picture is :number(picture)
    and numbers.fits(number, field.last - field.first + 1, picture.sign)
}

// Whether a computed field reads as what's due, with the decimal places of what it adds up.
internal spec fn Job.shows_number(
  self,
  layout: Layout,
  field: Field,
  entries: [Entry],
  at: Int,
) -> Bool {
  require 0 <= at < entries.size

  row = entries[at].row else return false
  :number(picture) = field.picture else return false
  has_places(@file, measure_in(layout, field), picture.places)
    and number_in(columns(row.bytes, field), picture.sign)
      == some(@number_at(layout, field, entries, at))
}

internal spec fn Job.number_at(
  self,
  layout: Layout,
  field: Field,
  entries: [Entry],
  at: Int,
) -> Int {
  require 0 <= at < entries.size

  level = level_covered(@file, field, @level_at(entries[at].mark))
  shares = @shares(measure_in(layout, field), entries)
  number_due(field, shares, marks_of(entries), level, at, @file.blocks?.lines else 1)
}

internal spec fn Job.level_at(self, mark: Mark) -> Int {
  match mark {
    :opening(level, _) | :closing(level, _) => level
    :detail(_, _) => @record_level()
  }
}

// The level of the groups that a computed field covers, if its line is directly in one at `level`.
internal spec fn level_covered(file: FileLayout, field: Field, level: Int) -> Int {
  if field.source is :block_count { return 0 }
  :sequence(sequence) = field.source else return level
  match sequence.within {
    :file => 0
    :group(name) => 1 + (file.groups.find_where(group => group.name == name) else -1)
    :record => file.groups.size + 1
  }
}

internal spec fn measure_in(layout: Layout, field: Field) -> Measure {
  match field.source {
    :summary(measure) | :hash(measure) => measure
    :sequence(sequence) => Measure { of: sequence.of else :named([layout.name]) }
    else => Measure { of: :lines }
  }
}

internal spec fn Job.shares(self, measure: Measure, entries: [Entry]) -> [Int] {
  entries.map(entry => @share(measure, entry))
}

internal spec fn Job.share(self, measure: Measure, entry: Entry) -> Int {
  opaque

  as_group = Int(entry.mark is :opening(level, _) and counts_groups(@file, measure, level))
  layout = @layout_at(entry.mark) else return as_group
  row = entry.row else return as_group
  as_group + line_share(measure, layout, entry.mark is :detail(_, _), row.bytes)
}

internal spec fn counts_groups(file: FileLayout, measure: Measure, level: Int) -> Bool {
  measure.field is none
    and measure.of is :named(names)
    and file.groups.get(level - 1) is some(group)
    and names.has(group.name)
}

internal spec fn line_share(measure: Measure, layout: Layout, is_detail: Bool, text: [u8]) -> Int {
  if not covers(measure, layout, is_detail) { return 0 }
  if measure.of is :having(name, texts) and field_named(layout, name) is some(field) {
    if not any wanted in texts { wanted.bytes == columns(text, field) } { return 0 }
  }

  name = measure.field else return 1
  addend = field_named(layout, name) else return 0
  units_in(addend, columns(text, addend))
}

// Whether a measure takes in a layout's lines, or those of them that meet its condition.
internal spec fn covers(measure: Measure, layout: Layout, is_detail: Bool) -> Bool {
  is_selected = match measure.of {
    :details => is_detail
    :lines => true
    :named(names) => names.has(layout.name)
    :having(name, _) => is_detail and field_named(layout, name) is not none
  }

  name = measure.field else return is_selected
  is_selected and is_detail and field_named(layout, name) is not none
}

internal spec fn field_named(layout: Layout, name: Str) -> Field? {
  layout.fields[try layout.fields.find_where(field => field.name == name)]
}

// Whether all that a measure adds up are supplied or fixed numbers, with this many decimal places.
internal spec fn has_places(file: FileLayout, measure: Measure, places: Int) -> Bool {
  name = measure.field else return places == 0
  every layout in file.details {
    not covers(measure, layout, true) or places_in(layout, name) == some(places)
  }
}

internal spec fn places_in(layout: Layout, name: Str) -> Int? {
  field = try field_named(layout, name)
  if is_given(field) and field.picture is :number(picture) { picture.places } else { none }
}

// What a computed field has to show at `at`, if it covers the groups at `level`.
internal spec fn number_due(
  field: Field,
  shares: [Int],
  marks: [Mark],
  level: Int,
  at: Int,
  block_lines: Int,
) -> Int {
  opaque

  if not 0 <= at < marks.size or shares.size != marks.size { return 0 }
  start = group_start(marks, level, at)
  if field.source is :sequence(sequence) { return sequence.start - 1 + shares[start..at + 1].sum() }
  summary_of(field, shares[start..group_end(marks, level, at)].sum(), block_lines)
}

// No sum comes near 38 digits. A negative one is left as it is, so no hash total can show it.
internal spec fn summary_of(field: Field, sum: Int, block_lines: Int) -> Int {
  match field.source {
    :hash(_) if sum >= 0 => sum % pow10(min(field.last - field.first + 1, 38))
    :block_count if block_lines >= 1 => (sum + block_lines - 1) / block_lines
    else => sum
  }
}

// The limits.

internal spec fn Job.is_within_limits(self, entries: [Entry]) -> Bool {
  every level in 0..@record_level() + 1 {
    every limit in limits_at(@file, level) { @keeps_limit(limit, level, entries) }
  }
}

internal spec fn Job.keeps_limit(self, limit: Limit, level: Int, entries: [Entry]) -> Bool {
  most = most_units(@file, limit) else return false
  are_sums_within(-most, most, @shares(limit.measure, entries), marks_of(entries), level)
}

// Whether each group at `level` has a sum in this range.
internal spec fn are_sums_within(
  low: Int,
  high: Int,
  shares: [Int],
  marks: [Mark],
  level: Int,
) -> Bool {
  shares.size == marks.size and every at, mark in marks {
    not mark.opens(level) or low <= shares[at..group_end(marks, level, at)].sum() <= high
  }
}

// A limit without its decimal point, once it has the decimal places of what it measures.
internal spec fn most_units(file: FileLayout, limit: Limit) -> Int? {
  :number(most) = limit.most else return none
  places = try places_measured(file, limit.measure)
  if places < most.places { none } else { most.units * Int(10).power(places - most.places) }
}

internal spec fn places_measured(file: FileLayout, measure: Measure) -> Int? {
  name = measure.field else return 0
  first = try file.details.find_where(layout => covers(measure, layout, true))
  places_in(file.details[first], name)
}

// Good input: every value has somewhere to go, and fits there.

internal spec fn Job.has_good_values(self) -> Bool {
  @has_good_names()
    and (every mark: Mark { not @exists(mark) or @fits_at(mark) })
    and if @file.blocks is some(blocks) { @fits_in(blocks.filler, :closing(0, none)) } else { true }
}

// Whether each line has a layout, and each value is given once, where a field or a key takes it.
internal spec fn Job.has_good_names(self) -> Bool {
  are_file_values(@file, @values)
    and every record in @records { has_good_lines(@file, record.details) }
}

internal spec fn are_file_values(file: FileLayout, values: [(Text, Value)]) -> Bool {
  values.all_distinct(pair => pair.0) and every pair in values { file.values.has(pair.0) }
}

internal spec fn has_good_lines(file: FileLayout, details: [Detail]) -> Bool {
  every line, detail in details { is_good_line(file, detail, line) }
}

internal spec fn is_good_line(file: FileLayout, detail: Detail, line: Int) -> Bool {
  index = find_detail(file, detail.layout) else return false
  layout = file.details[index]
  detail.values.all_distinct(pair => pair.0) and every pair in detail.values {
    is_own_value(file, layout, pair.0) or line == 0 and is_key(file, pair.0)
  }
}

internal spec fn Job.fits_at(self, mark: Mark) -> Bool {
  layout = @layout_at(mark) else return true
  @fits_in(layout, mark)
}

internal spec fn Job.fits_in(self, layout: Layout, mark: Mark) -> Bool {
  every field in layout.fields { fits_field(field, @value_at(mark, field.name)) }
}

internal spec fn fits_field(field: Field, given: Value?) -> Bool {
  width = field.last - field.first + 1
  match field.source {
    :fixed(value) => pictures.fits(field.picture, width, value)
    :supplied => given is some(value) and pictures.fits(field.picture, width, value)
    :optional(_) => if given is some(value) {
      pictures.fits(field.picture, width, value)
    } else {
      true
    }
    :summary(_) | :hash(_) | :sequence(_) | :block_count => true
  }
}
