// Turns records into a file.
import ./records { Record }
import ./results { File, Misfit, Misfits, Place }
import ./rows { Row, Values }
import ./schema { Schema }
import ./values { Value }

internal fn write(schema: Schema, records: [Record], file_values: [(Text, Value)]) -> File {
  var misfits = List<Misfit>()
  var shared = Values()
  accept(file_values, schema.file_values, :file, "", edit shared, edit misfits)

  var drafted = List<Row>()
  for index, record in records {
    drafted.append(draft_record(schema, record, index, shared, edit misfits))
  }

  if not misfits.is_empty() { fail Misfits { all: misfits } }
  File { lines: drafted.map(row => row.into_line(schema.layouts)), line_ending: schema.line_ending }
}

fn draft_record(
  schema: Schema,
  record: Record,
  index: Int,
  shared: Values,
  edit misfits: List<Misfit>,
) -> List<Row> {
  var drafted = List<Row>()
  for line, detail in record.details {
    place = Place.record(index, line)
    kind = schema.details.get(detail.layout) else {
      misfits.push(Misfit { place, layout: detail.layout, field: "", reason: :unknown_layout })
      continue
    }

    var values = copy shared
    accept(detail.values, kind.own_values, place, detail.layout, edit values, edit misfits)
    drafted.push(rows.draft(schema.layouts, kind.layout, place, values, edit misfits))
  }

  drafted
}

// Adds the given values to `values`. One that nothing would show is reported, or a misspelled name
// would silently leave an optional field blank.
fn accept(
  given: [(Text, Value)],
  expected: Set<Text>,
  place: Place,
  layout: Str,
  edit values: Values,
  edit misfits: List<Misfit>,
) {
  from given

  for (name, value) in given {
    if not expected.has(name) {
      misfits.push(Misfit { place, layout, field: name, reason: :unexpected })
    } else if values.has(name) {
      misfits.push(Misfit { place, layout, field: name, reason: :repeated })
    } else {
      values[name] = value
    }
  }
}
