import fixedwidth { Field, FileLayout, Format, Layout, Record, Value }

pub fn layout(name: Str, length: Int, take fields: List<Field>) -> Layout {
  Layout { name, length, fields }
}

pub fn mistakes_in(take file: FileLayout) -> List<Text> {
  _ = Format(file) catch bad { return bad.mistakes }
  []
}

pub fn lines_of(
  take file: FileLayout,
  records: [Record],
  values: [(Text, Value)] = [],
) -> List<Text> {
  Format(file).write(records, values).lines.map(line => line.text)
}

pub fn misfits_in(
  take file: FileLayout,
  records: [Record],
  values: [(Text, Value)] = [],
) -> List<Text> {
  format = Format(file)
  _ = format.write(records, values) catch misfits { return misfits.all.map(misfit => "{misfit}") }
  []
}
