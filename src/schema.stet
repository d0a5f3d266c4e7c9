// A checked declaration, in the form that writing needs.
import ./layouts { FileLayout, Layout, LineEnding }

internal data Schema {
  layouts: List<Layout>,
  details: Map<Text, DetailLayout>,
  file_values: Set<Text>,
  line_ending: LineEnding,
}

internal data DetailLayout {
  layout: Size,           // An index in the schema's layouts.
  own_values: Set<Text>,  // The names that a line of this kind is given values for.
}

// The declaration must have no mistakes.
internal fn Schema.new(file: FileLayout) -> Schema {
  file_values = Set.of(file.values)
  var details = Map<Text, DetailLayout>()
  for index, layout in file.details {
    supplied = layout.fields.filter(field => field.is_supplied()).map(field => field.name)
    own_values = Set.of(supplied).difference(file_values)
    details[layout.name] = DetailLayout { layout: index, own_values }
  }

  Schema { layouts: file.details, details, file_values, line_ending: file.line_ending }
}
