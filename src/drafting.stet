// Matches the caller's values to fields, and writes them into rows.
part proofs/drafts

import ./entries { Entry, Slot, have_their_shapes, slots_of }
import ./layouts { Layout }
import ./promises {
  Job, are_file_values, gives_keys, has_good_lines, is_good_line, place_of, place_of_group,
}
import ./records { Record, value_in }
import ./results { Misfit, Place }
import ./rows { Row, Values }
import ./schema { Schema }
import ./values { Value }

// All that a line's fields can show, apart from the computed ones.
internal data Drafter {
  schema: read Schema,
  records: [Record],
  file_values: read Values,
  job: ProofOnly<Job>,
}

internal fn accept_file_values(
  schema: Schema,
  given: [(Text, Value)],
  edit misfits: List<Misfit>,
) -> Values {
  claim (old misfits).is_prefix_of(misfits)
  claim if misfits.size == old misfits.size { has_just(result, given) }
  claim if schema.is_faithful() {
    (misfits.size == old misfits.size) == are_file_values(schema.declared, given)
  }

  var values = Values()
  accept(given, name => schema.file_values.has(name), :file, "", edit values, edit misfits)
  values
}

internal fn Drafter.draft_record(self, index: Size, edit misfits: List<Misfit>) -> List<Row> {
  claim every row in result { row.has_its_shape(@schema.layouts) }
  claim (old misfits).is_prefix_of(misfits)
  claim if @is_ready() and misfits.is_empty() {
    are_rows_of(@job, result, index) and has_good_lines(@job.file, @records[index].details)
  }

  claim if @is_ready() and @job.has_good_values() { misfits.size == old misfits.size }

  record = @records[index]
  var drafted = List<Row>()
  for line in 0..record.details.size {
    invariant if @is_ready() and misfits.is_empty() {
      drafted.size == line
        and begin_rows_of(@job, drafted, index)
        and has_good_lines(@job.file, record.details[..line])
    }

    if @draft_detail(index, line, edit misfits) is some(row) { drafted.push(row) }
  }

  drafted
}

// Returns none if the line has no layout.
fn Drafter.draft_detail(self, index: Size, line: Size, edit misfits: List<Misfit>) -> Row? {
  proved require index < @records.size, line < @records[index].details.size

  spec slot = Slot.detail(index, line)
  spec is_good = is_good_line(@job.file, @records[index].details[line], line)

  claim if result is some(row) { row.has_its_shape(@schema.layouts) }
  claim (old misfits).is_prefix_of(misfits)
  claim if @is_ready() and misfits.is_empty() {
    is_good and result is some(row) and is_row_for(@job, row, slot)
  }

  claim if @is_ready() and is_good and @job.fits_at(slot) { misfits.size == old misfits.size }

  record = @records[index]
  detail = record.details[line]
  place = Place.record(index, line)
  kind = @schema.details.get(detail.layout) else {
    misfits.push(Misfit { place, layout: detail.layout, field: "", reason: :unknown_layout })
    return none
  }

  // A record's first line brings its keys, and the others inherit them.
  var values = if line == 0 { copy @file_values } else { @with_keys(record) }
  values.reserve(detail.values.size)
  accept(
    detail.values,
    name => kind.own_values.has(name) or line == 0 and @schema.keys.has(name),
    place,
    detail.layout,
    edit values,
    edit misfits,
  )
  if line == 0 {
    check_keys(@schema.required_keys, record, place, @schema.layouts[kind.layout], edit misfits)
  }

  prove if @is_ready() and misfits.size == old misfits.size { are_values_at(@job, values, place) }

  prove if @is_ready() and is_good { misfits.size == old misfits.size }

  row = rows.draft(@schema.layouts, kind.layout, place, values, edit misfits)
  prove if @is_ready() and misfits.is_empty() and line == 0 { gives_keys(@job.file, detail) }
  prove if @is_ready() and misfits.is_empty() { is_good }
  row
}

// Reports each key that a record lacks, or it would silently share a group with all the others that
// lack it. A key that its first line's layout requires is left for that field to report.
fn check_keys(
  keys: [Text],
  record: Record,
  place: Place,
  layout: Layout,
  edit misfits: List<Misfit>,
) {
  claim (old misfits).is_prefix_of(misfits)
  claim (misfits.size == old misfits.size) == every key in keys {
    value_in(record.details[0].values, key) is not none or layout.has_required(key)
  }

  for key in keys {
    if record.key(key) is none and not layout.has_required(key) {
      misfits.push(Misfit { place, layout: layout.name, field: key, reason: :missing })
    }
  }
}

// Gives each opening its header, and each closing its trailer.
internal fn Drafter.draft_edges(self, edit entries: [Entry], edit misfits: List<Misfit>) {
  claim if have_their_shapes(old entries, @schema.layouts) {
    have_their_shapes(entries, @schema.layouts)
  }

  claim (old misfits).is_prefix_of(misfits) and slots_of(entries) == slots_of(old entries)
  claim every at, entry in entries { not entry.slot.is_detail() or entry == (old entries)[at] }

  claim if @is_ready()
      and misfits.is_empty()
      and (every entry in old entries { awaits_edge(@job, entry) }) {
    every entry in entries { is_drafted(@job, entry) }
  }

  claim if @is_ready()
      and @job.has_good_values()
      and (every entry in old entries { @job.exists(entry.slot) }) {
    misfits.size == old misfits.size
  }

  for edit entry in entries { @draft_edge(edit entry, edit misfits) }
}

fn Drafter.draft_edge(self, edit entry: Entry, edit misfits: List<Misfit>) {
  claim if (old entry).has_its_shape(@schema.layouts) { entry.has_its_shape(@schema.layouts) }
  claim (old misfits).is_prefix_of(misfits) and entry.slot == old entry.slot
  claim if entry.slot.is_detail() { entry == old entry }
  claim if @is_ready() and misfits.is_empty() and awaits_edge(@job, old entry) {
    is_drafted(@job, entry)
  }

  claim if @is_ready() and @job.fits_at(old entry.slot) { misfits.size == old misfits.size }

  (layout, first_record) = match entry.slot {
    :opening(level, first_record) => (@schema.levels[level].header else return, first_record)
    :closing(level, first_record) => (@schema.levels[level].trailer else return, first_record)
    :balancing(_, _, _) | :detail(_, _) => return
  }

  entry.row = @draft_for_group(layout, first_record, edit misfits)
}

// Returns a line that shows the keys of the group that starts with this record.
internal fn Drafter.draft_for_group(
  self,
  layout: Size,
  first_record: Size?,
  edit misfits: List<Misfit>,
) -> Row {
  spec place = place_of_group(first_record)

  claim result.layout == layout and result.has_its_shape(@schema.layouts)
  claim (old misfits).is_prefix_of(misfits)
  claim if @is_ready() and misfits.is_empty() {
    is_row_of_group(@job, result, @schema.layouts[layout], first_record)
  }

  claim if @is_ready() and @job.fits_in(@schema.layouts[layout], place) {
    misfits.size == old misfits.size
  }

  if first_record is some(index) {
    values = @with_keys(@records[index])
    rows.draft(@schema.layouts, layout, :group(index), values, edit misfits)
  } else {
    // The file's own lines have no record, and so no keys.
    prove if @is_ready() { are_values_at(@job, @file_values, place) }
    rows.draft(@schema.layouts, layout, :file, @file_values, edit misfits)
  }
}

// Returns none if the file has no blocks.
internal fn Drafter.draft_filler(self, edit misfits: List<Misfit>) -> Row? {
  claim (old misfits).is_prefix_of(misfits) and (result is none) == (@schema.filler is none)
  claim if result is some(row) {
    row.has_its_shape(@schema.layouts) and @schema.filler == some(row.layout) and row.place is :file
  }

  claim if @is_ready() and misfits.is_empty() and result is some(row) {
    @job.shows_values(:file, @schema.layouts[row.layout], row.bytes)
  }

  claim if @is_ready() and @job.has_good_values() { misfits.size == old misfits.size }

  rows.draft(@schema.layouts, try @schema.filler, :file, @file_values, edit misfits)
}

fn Drafter.with_keys(self, record: Record) -> Values {
  claim every name: Text {
    result.get(name)
      == if @schema.keys.has(name) and value_in(record.details[0].values, name) is some(key) {
        some(key)
      } else {
        @file_values.get(name)
      }
  }

  var values = copy @file_values
  for name in @schema.keys {
    if record.key(name) is some(value) { values[name] = value }
  }

  values
}

// Adds the given values to `values`. One that isn't expected is reported, or a misspelled name
// would silently leave an optional field blank.
fn accept(
  given: [(Text, Value)],
  is_expected: fn(Str) -> Bool,
  place: Place,
  layout: Str,
  edit values: Values,
  edit misfits: List<Misfit>,
) {
  from given

  claim (old misfits).is_prefix_of(misfits)
  claim (misfits.size == old misfits.size)
    == (given.all_distinct(pair => pair.0)
      and every pair in given { is_expected(pair.0) and not (old values).has(pair.0) })
  claim if misfits.size == old misfits.size {
    every name: Text {
      values.get(name) == (value_in(given, name) else (old values).get(name))
    }
  }

  for (name, value) in given {
    if not is_expected(name) {
      misfits.push(Misfit { place, layout, field: name, reason: :unexpected })
    } else if values.has(name) {
      misfits.push(Misfit { place, layout, field: name, reason: :repeated })
    } else {
      values[name] = value
    }
  }
}
