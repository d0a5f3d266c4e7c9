// A row is a line that's being written.
import ./layouts { Field, Layout }
import ./pictures { Cell }
import ./reason { Reason }
import ./results { Line, Misfit, Place }
import ./values { Value }

// The values that a line can show, by their names.
internal type Values = Map<Str, read Value>

internal data Row {
  layout: Size,
  place: Place,
  bytes: List<u8>,
  units: List<Int>,  // The number that was supplied and written in each field, or else 0.
}

// Writes each of a layout's fields. One that doesn't fit is reported, and left blank.
internal fn draft(
  layouts: [Layout],
  layout: Size,
  place: Place,
  values: Values,
  edit misfits: List<Misfit>,
) -> Row {
  declared = layouts[layout]
  var row = Row {
    layout,
    place,
    bytes: List.filled(declared.length, u8(' ')),
    units: List.filled(declared.fields.size, 0),
  }

  for index, field in declared.fields {
    cell = cell_for(field, values) catch reason {
      misfits.push(Misfit { place, layout: declared.name, field: field.name, reason })
      continue
    }

    row.put(field, cell.bytes)
    row.units[index] = cell.units
  }

  row
}

fn cell_for(field: Field, values: Values) -> Cell {
  match field.source {
    // It's written once the groups are known.
    :summary(_) | :hash(_) | :sequence(_) | :block_count => filled(field, ' ')
    :fixed(value) => field.encode(value)
    :supplied => field.encode(values.get(field.name) else fail Reason.missing)
    :optional(padding) => {
      value = values.get(field.name) else return filled(field, padding.byte)
      field.encode(value)
    }
  }
}

fn filled(field: Field, byte: u8) -> Cell { Cell { bytes: List.filled(field.width(), byte) } }

internal fn Row.columns(self, field: Field) -> [u8] { @bytes[field.first - 1..field.last] }

internal fn Row.put(edit self, field: Field, bytes: [u8]) {
  @bytes[field.first - 1..field.last].copy_from(bytes)
}

internal fn Row.into_line(take self, layouts: [Layout]) -> Line {
  text = @bytes.into_text() else panic("every field is written in ASCII")
  Line { place: @place, layout: layouts[@layout].name, text }
}
