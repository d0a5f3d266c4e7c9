// A row is a line that's being written.
part proofs/fields

import ./layouts { Field, Layout }
import ./numbers { Padding }
import ./pictures { Cell, NumberPicture }
import ./promises { can_be_added, columns, fits_field, shows_value, units_in }
import ./reading { is_printable, number_in }
import ./reason { Reason }
import ./results { Line, Misfit, Place }
import ./values { Value }

// The values that a line can show, by their names.
internal type Values = Map<Str, read Value>

internal data Row {
  layout: Size,
  place: Place,
  bytes: List<u8>,
  units: List<i128>,  // The supplied number or the amount that's written in each field, or else 0.
}

// Writes each of a layout's fields. One that doesn't fit is reported, and left blank.
internal fn draft(
  layouts: [Layout],
  layout: Size,
  place: Place,
  values: Values,
  edit misfits: List<Misfit>,
) -> Row {
  claim result.layout == layout and result.place == place and result.has_its_shape(layouts)
  claim (old misfits).is_prefix_of(misfits)

  // Every field either shows its value or is reported.
  claim if layouts[layout].is_sound() {
    every index, field in layouts[layout].fields {
      result.shows(field, index, values) or is_reported(misfits, place, field)
    }
  }

  claim if layouts[layout].is_sound() and misfits.is_empty() {
    result.reads_as(layouts[layout], values)
  } by {
    fields_read_back(result, layouts[layout], values)
  }

  // A value that a field needs is never missing without a misfit.
  claim if misfits.is_empty() {
    every field in layouts[layout].fields {
      field.source is not :supplied or values.has(field.name)
    }
  }

  // Nothing that fits is reported.
  claim if every field in layouts[layout].fields { fits_field(field, values.get(field.name)) } {
    misfits == old misfits
  }

  declared = layouts[layout]
  var row = Row {
    layout,
    place,
    bytes: List.filled(declared.length, u8(' ')),
    units: List.filled(declared.fields.size, i128(0)),
  }

  for index, field in declared.fields {
    cell = cell_for(field, values) catch reason {
      misfits.push(Misfit { place, layout: declared.name, field: field.name, reason })
      continue
    }

    row.put(field, cell.bytes)
    row.units[index] = cell.units
  }

  row
}

fn cell_for(field: Field, values: Values) -> Cell {
  claim succeeds == fits_field(field, values.get(field.name))
  claim if succeeds {
    is_printable(result.bytes) and holds(field, result.bytes, result.units, values)
  }

  match field.source {
    // It's written once the groups are known.
    :summary(_) | :hash(_) | :sequence(_) | :block_count | :balance(_) => filled(field, ' ')
    :fixed(value) => field.encode(value)
    :supplied => field.encode(values.get(field.name) else fail Reason.missing)
    :optional(padding) => {
      value = values.get(field.name) else return filled(field, padding.byte)
      field.encode(value)
    }
  }
}

fn filled(field: Field, byte: u8) -> Cell { Cell { bytes: List.filled(field.width(), byte) } }

internal fn Row.columns(self, field: Field) -> [u8] { @bytes[field.first - 1..field.last] }

internal fn Row.put(edit self, field: Field, bytes: [u8]) {
  claim @layout == old @layout and @place == old @place and @units == old @units
  claim @bytes == (old @bytes)[..field.first - 1] + bytes + (old @bytes)[field.last..]
  claim @bytes.size == old @bytes.size

  @bytes[field.first - 1..field.last].copy_from(bytes)
}

internal fn Row.into_line(take self, layouts: [Layout]) -> Line {
  claim if (old self).has_its_shape(layouts) { is_as_declared(result, layouts) }
  claim (old self).is_written_as(result, layouts)

  text = @bytes.into_text() else panic("every field is written in ASCII")
  Line { place: @place, layout: layouts[@layout].name, text }
}

internal spec fn Row.has_its_shape(self, layouts: [Layout]) -> Bool {
  @layout < layouts.size and @bytes.size == layouts[@layout].length and is_printable(@bytes)
}

internal spec fn Row.is_written_as(self, line: Line, layouts: [Layout]) -> Bool {
  @layout < layouts.size
    and line.layout == layouts[@layout].name
    and line.place == @place
    and line.text.bytes == @bytes
}

// Whether a line has its layout's length, in characters that take one column each.
internal spec fn is_as_declared(line: Line, layouts: [Layout]) -> Bool {
  is_printable(line.text.bytes) and any layout in layouts {
    layout.name == line.layout and layout.length == line.text.size
  }
}

spec fn Row.shows(self, field: Field, index: Int, values: Values) -> Bool {
  1 <= field.first <= field.last <= @bytes.size
    and 0 <= index < @units.size
    and holds(field, @bytes[field.first - 1..field.last], @units[index], values)
}

// Whether a field's columns have what was declared or supplied for it.
spec fn holds(field: Field, columns: [u8], units: Int, values: Values) -> Bool {
  opaque

  match field.source {
    :fixed(value) => pictures.shows(field.picture, columns, units, value)
    :supplied =>
      values.get(field.name) is some(value) and pictures.shows(field.picture, columns, units, value)
    :optional(padding) => if values.get(field.name) is some(value) {
      pictures.shows(field.picture, columns, units, value)
    } else {
      units == 0 and every byte in columns { byte == padding.byte }
    }
    :balance(_) => units == 0 and every byte in columns { byte == ' ' }
    :summary(_) | :hash(_) | :sequence(_) | :block_count => true
  }
}

internal spec fn is_reported(misfits: [Misfit], place: Place, field: Field) -> Bool {
  any misfit in misfits { misfit.place == place and misfit.field == field.name }
}
