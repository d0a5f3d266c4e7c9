// What it means for a row to be the right one for its place in the file.
part of drafting

// Whether the schema, the records and the file's values are the job's.
internal spec fn Drafter.is_ready(self) -> Bool {
  @schema.is_faithful()
    and @schema.declared == @job.file
    and @records == @job.records
    and has_just(@file_values, @job.values)
    and are_file_values(@job.file, @job.values)
}

internal spec fn has_just(values: Values, given: [(Text, Value)]) -> Bool {
  every name: Text { values.get(name) == value_in(given, name) }
}

spec fn are_values_at(job: Job, values: Values, place: Place) -> Bool {
  every name: Text { values.get(name) == job.value_at(place, name) }
}

internal spec fn is_row_for(job: Job, row: Row, slot: Slot) -> Bool {
  layout = job.layout_at(slot) else return false
  job.file.listed().get(row.layout) == some(layout)
    and (row.layout < job.file.listed_details().size) == slot.is_detail()
    and row.place == place_of(slot)
    and job.shows_values(row.place, layout, row.bytes)
    and row.has_units_of(layout)
}

internal spec fn is_drafted(job: Job, entry: Entry) -> Bool {
  if entry.row is some(row) {
    is_row_for(job, row, entry.slot)
  } else {
    job.layout_of(entry) is none and entry.slot is not :detail(_, _)
  }
}

internal spec fn are_drafted(job: Job, entries: [Entry]) -> Bool {
  every entry in entries { is_drafted(job, entry) }
}

// Whether an entry is a drafted detail, or else has no row yet.
internal spec fn awaits_edge(job: Job, entry: Entry) -> Bool {
  if entry.slot is :detail(_, _) { is_drafted(job, entry) } else { entry.row is none }
}

// Whether the row shows the values of the group that starts with this record.
internal spec fn is_row_of_group(job: Job, row: Row, layout: Layout, first: Size?) -> Bool {
  row.place == place_of_group(first)
    and job.shows_values(row.place, layout, row.bytes)
    and row.has_units_of(layout)
    and row.has_no_amount(layout)
}

spec fn begin_rows_of(job: Job, rows: [Row], record: Size) -> Bool {
  rows.size <= job.line_count(record)
    and every line, row in rows { is_row_for(job, row, Slot.detail(record, line)) }
}

internal spec fn are_rows_of(job: Job, rows: [Row], record: Size) -> Bool {
  rows.size == job.line_count(record) and begin_rows_of(job, rows, record)
}
