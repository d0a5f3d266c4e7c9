// Matches the caller's values to fields, and writes them into rows.
import ./entries { Entry, have_their_shapes }
import ./records { Record }
import ./results { Misfit, Place }
import ./rows { Row, Values }
import ./schema { Schema }
import ./values { Value }

internal fn accept_file_values(
  schema: Schema,
  given: [(Text, Value)],
  edit misfits: List<Misfit>,
) -> Values {
  var values = Values()
  accept(given, name => schema.file_values.has(name), :file, "", edit values, edit misfits)
  values
}

internal fn draft_record(
  schema: Schema,
  record: Record,
  index: Int,
  file_values: Values,
  edit misfits: List<Misfit>,
) -> List<Row> {
  claim every row in result { row.has_its_shape(schema.layouts) }

  var drafted = List<Row>()
  for line, detail in record.details {
    place = Place.record(index, line)
    kind = schema.details.get(detail.layout) else {
      misfits.push(Misfit { place, layout: detail.layout, field: "", reason: :unknown_layout })
      continue
    }

    // A record's first line brings its keys, and the others inherit them.
    var values = if line == 0 { copy file_values } else { with_keys(schema, record, file_values) }
    accept(
      detail.values,
      name => kind.own_values.has(name) or line == 0 and schema.keys.has(name),
      place,
      detail.layout,
      edit values,
      edit misfits,
    )
    drafted.push(rows.draft(schema.layouts, kind.layout, place, values, edit misfits))
  }

  drafted
}

// Gives each opening its header, and each closing its trailer.
internal fn draft_edges(
  schema: Schema,
  edit entries: [Entry],
  records: [Record],
  file_values: Values,
  edit misfits: List<Misfit>,
) {
  claim if have_their_shapes(old entries, schema.layouts) {
    have_their_shapes(entries, schema.layouts)
  }

  for edit entry in entries {
    (layout, first_record) = match entry.mark {
      :opening(level, first_record) => (schema.levels[level].header else continue, first_record)
      :closing(level, first_record) => (schema.levels[level].trailer else continue, first_record)
      :detail(_, _) => continue
    }

    entry.row = if first_record is some(index) {
      values = with_keys(schema, records[index], file_values)
      rows.draft(schema.layouts, layout, :group(index), values, edit misfits)
    } else {
      rows.draft(schema.layouts, layout, :file, file_values, edit misfits)
    }
  }
}

fn with_keys(schema: Schema, record: Record, file_values: Values) -> Values {
  var values = copy file_values
  for name in schema.keys {
    if record.key(name) is some(value) { values[name] = value }
  }

  values
}

// Adds the given values to `values`. One that isn't expected is reported, or a misspelled name
// would silently leave an optional field blank.
fn accept(
  given: [(Text, Value)],
  is_expected: fn(Str) -> Bool,
  place: Place,
  layout: Str,
  edit values: Values,
  edit misfits: List<Misfit>,
) {
  from given

  for (name, value) in given {
    if not is_expected(name) {
      misfits.push(Misfit { place, layout, field: name, reason: :unexpected })
    } else if values.has(name) {
      misfits.push(Misfit { place, layout, field: name, reason: :repeated })
    } else {
      values[name] = value
    }
  }
}
