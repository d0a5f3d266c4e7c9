// What each stage of writing needs follows from what the last one gave.
part of writing

proof fn turns_can_nest(
  job: Job,
  schema: Schema,
  gathered: [Turn],
  turns: [Turn],
  details: [List<Row>],
) {
  require schema.is_faithful(), schema.declared == job.file, details.size == job.records.size
  require every record, rows in details { rows.size == job.line_count(record) }
  require grouping.has_each_once(gathered, job.records.size)
  require grouping.keeps_keys_apart(gathered, schema.levels, job.records)
  require turns.size == gathered.size
  require every at, turn in turns {
    turn.record == gathered[at].record and 1 <= turn.opens <= gathered[at].opens
  }

  claim entries.can_nest(job, turns, schema.balancing.map(lines => lines.size), details)

  pigeonhole_in_range(turns, turn => turn.record, 0, turns.size)
}

spec fn are_lines_of(lines: [Line], written: [Entry], layouts: [Layout]) -> Bool {
  lines.size == written.size and every at, entry in written {
    entry.row is some(row) and row.is_written_as(lines[at], layouts)
  }
}

// Each line has the text, the layout and the place that the job asks of its entry.
proof fn lines_are_the_entries(job: Job, lines: [Line], nested: [Entry]) {
  require are_drafted(job, nested), are_lines_of(lines, with_text(nested), job.file.listed())

  claim every at, entry in with_text(nested) { job.is_line_of(lines[at], entry) }
}
