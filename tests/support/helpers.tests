// Shorthand for declaring a file, and for what comes of checking or writing it.
import fixedwidth { Field, FileLayout, Format, Layout, Record, Value }

pub fn layout(name: Str, length: Int, take fields: List<Field>) -> Layout {
  Layout { name, length, fields }
}

pub fn mistakes_in(take file: FileLayout) -> List<Text> {
  _ = Format(file) catch bad { return bad.mistakes }
  []
}

pub fn lines_of(
  take file: FileLayout,
  records: [Record],
  values: [(Text, Value)] = [],
) -> List<Text> {
  Format(file).write(records, values).lines.map(line => line.text)
}

pub fn misfits_in(
  take file: FileLayout,
  records: [Record],
  values: [(Text, Value)] = [],
) -> List<Text> {
  format = Format(file)
  _ = format.write(records, values) catch misfits { return misfits.all.map(misfit => "{misfit}") }
  []
}

// Returns a file whose one layout, "item", has just this field.
pub fn file_of(take field: Field) -> FileLayout {
  FileLayout { details: [layout("item", field.last, [field])] }
}

// Returns the field's columns, or else why the value doesn't fit them.
pub fn shown(field: Field, take value: Value) -> Text {
  file = file_of(field)
  records = [Record("item", [(field.name, value)])]
  if misfits_in(file, records) is [misfit] {
    return misfit.trim_prefix("records[0], item, {field.name}: ")
  }

  lines_of(file, records)[0]
}
