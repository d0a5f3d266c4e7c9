import fixedwidth { Field, FileLayout, Format, Layout }

pub fn layout(name: Str, length: Int, take fields: List<Field>) -> Layout {
  Layout { name, length, fields }
}

pub fn mistakes_in(take file: FileLayout) -> List<Text> {
  _ = Format(file) catch bad { return bad.mistakes }
  []
}
