// Turns records into a file.
import ./batching
import ./computing
import ./drafting
import ./entries { Entry }
import ./grouping
import ./layouts { Layout }
import ./promises { Job }
import ./records { Record }
import ./results { File, Line, Misfit, Misfits }
import ./rows { Row }
import ./schema { Schema }
import ./values { Value }

// Each stage reports its misfits and carries on, so that the caller gets them all at once.
internal fn write(schema: Schema, records: [Record], given: [(Text, Value)]) -> File {
  claim if succeeds {
    every line in result.lines { rows.is_as_declared(line, schema.layouts) }
  }

  spec job = Job { file: schema.declared, records, values: given }
  var misfits = List<Misfit>()
  file_values = drafting.accept_file_values(schema, given, edit misfits)

  var details = List<List<Row>>()
  for index, record in records {
    details.push(
      drafting.draft_record(schema, record, index, file_values, edit misfits, proof_only(job))
    )
  }

  turns = batching.split(grouping.gather(schema.levels, records), details, schema.bounds)
  spec drafted = details
  var nested = entries.nest(turns, schema.levels.size, details, proof_only(job))
  proof entries.nesting_keeps_shapes(nested, turns, drafted, schema.layouts)

  drafting.draft_edges(schema, edit nested, records, file_values, edit misfits, proof_only(job))
  computing.fill_all(schema, edit nested, edit misfits)
  computing.check_limits(schema, nested, edit misfits)
  filler = schema.filler.map(
    layout => rows.draft(schema.layouts, layout, :file, file_values, edit misfits)
  )
  if not misfits.is_empty() { fail Misfits { all: misfits } }

  var lines = into_lines(nested, schema.layouts)

  if filler is some(row) {
    lines.grow_to(lines.size.round_up(schema.block_lines), row.into_line(schema.layouts))
  }

  File { lines, line_ending: schema.line_ending }
}

fn into_lines(take nested: List<Entry>, layouts: [Layout]) -> List<Line> {
  proved require entries.have_their_shapes(nested, layouts)

  claim every line in result { rows.is_as_declared(line, layouts) }

  var lines = List<Line>()
  for entry in take nested {
    if take entry.row is some(row) { lines.push(row.into_line(layouts)) }
  }

  lines
}
