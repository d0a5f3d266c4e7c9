// What a reader finds in the fields of a row that has no misfits.
part of rows

internal spec fn Row.reads_as(self, layout: Layout, values: Values) -> Bool {
  @has_units_of(layout) and @has_no_amount(layout) and every field in layout.fields {
    shows_value(field, columns(@bytes, field), values.get(field.name))
  }
}

// Whether the numbers that totals add up are the ones in the row's text.
internal spec fn Row.has_units_of(self, layout: Layout) -> Bool {
  every index, field in layout.fields {
    not (can_be_added(field) and field.picture is :number(_))
      or @units.get(index) == some(units_in(field, columns(@bytes, field)))
  }
}

internal spec fn Row.has_no_amount(self, layout: Layout) -> Bool {
  every index, field in layout.fields {
    field.source is not :balance(_) or @units.get(index) == some(0)
  }
}

proof fn fields_read_back(row: Row, layout: Layout, values: Values) {
  require every index, field in layout.fields { row.shows(field, index, values) }

  claim row.reads_as(layout, values)

  prove every index, field in layout.fields {
    shows_value(field, columns(row.bytes, field), values.get(field.name))
      and (not (can_be_added(field) and field.picture is :number(_))
        or row.units.get(index) == some(units_in(field, columns(row.bytes, field))))
  } by {
    field_reads_back(field, columns(row.bytes, field), row.units[index], values)
  }
}

proof fn field_reads_back(field: Field, written: [u8], units: Int, values: Values) {
  require holds(field, written, units, values)

  claim shows_value(field, written, values.get(field.name))
  claim if can_be_added(field) and field.picture is :number(_) { units == units_in(field, written) }

  if field.source is :optional(padding)
      and values.get(field.name) is none
      and field.picture is :number(picture) {
    padding_reads_as_zero(written, padding, picture)
  }
}

proof fn padding_reads_as_zero(written: [u8], padding: Padding, picture: NumberPicture) {
  require every byte in written { byte == padding.byte }

  claim (number_in(written, picture) else 0) == 0

  numbers.zeros_add_nothing(written.size, [])
}
