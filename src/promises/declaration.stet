// What the declaration says.
part of promises

internal spec fn header_at(file: FileLayout, level: Int) -> Layout? {
  if level == 0 { file.header } else { (try file.groups.get(level - 1)).header }
}

internal spec fn trailer_at(file: FileLayout, level: Int) -> Layout? {
  if level == 0 { file.trailer } else { (try file.groups.get(level - 1)).trailer }
}

internal spec fn balancing_at(file: FileLayout, level: Int) -> [Layout] {
  if level == 0 { return file.balancing }
  if file.groups.get(level - 1) is some(group) { group.balancing } else { [] }
}

internal spec fn limits_at(file: FileLayout, level: Int) -> [Limit] {
  if level == 0 { return file.limits }
  if file.groups.get(level - 1) is some(group) { group.limits } else { [] }
}

internal spec fn find_detail(file: FileLayout, name: Str) -> Int? {
  file.details.find_where(layout => layout.name == name)
}

internal spec fn field_named(layout: Layout, name: Str) -> Field? {
  layout.fields[try layout.fields.find_where(field => field.name == name)]
}

internal spec fn is_key(file: FileLayout, name: Str) -> Bool {
  any group in file.groups { group.keys.has(name) }
}

// Whether every record has to give this key. It does unless an optional field shows it.
internal spec fn is_required_key(file: FileLayout, name: Str) -> Bool {
  is_key(file, name) and every layout in file.listed() {
    every field in layout.fields { field.name != name or field.source is not :optional(_) }
  }
}

// Whether a detail line takes a value of this name for itself.
internal spec fn is_own_value(file: FileLayout, layout: Layout, name: Str) -> Bool {
  not file.values.has(name) and not is_key(file, name) and takes_value(layout, name)
}

// Whether a layout has a field that shows the caller's value of this name.
internal spec fn takes_value(layout: Layout, name: Str) -> Bool {
  any field in layout.fields {
    field.name == name and field.source is :supplied | :optional(_)
  }
}

// Whether each of the file's values has somewhere to go, so that none is accepted and then lost.
internal spec fn takes_file_values(file: FileLayout) -> Bool {
  every name in file.values {
    any layout in file.listed() { takes_value(layout, name) }
  }
}

// Whether each total, hash total, amount and limit sees all the lines that share what it selects
// by.
internal spec fn sees_shared_values(file: FileLayout) -> Bool {
  (every layout in file.listed() {
    every field in layout.fields { sees_every_layout(file, measure_in(layout, field)) }
  })
    and every level in 0..file.groups.size + 2 {
      every limit in limits_at(file, level) { sees_every_layout(file, limit.measure) }
    }
}

// Every line has its record's keys and the file's values, whether or not it shows them. So a total
// that selects by one has to look at the same detail layouts as a total of them all.
internal spec fn sees_every_layout(file: FileLayout, measure: Measure) -> Bool {
  :having(name, _) = measure.of else return true
  if measure.field is none or not (is_key(file, name) or file.values.has(name)) { return true }
  every layout in file.details {
    covers(measure, layout, true) == covers(Measure { ..measure, of: :details }, layout, true)
  }
}

internal spec fn is_given(field: Field) -> Bool {
  field.source is :supplied | :optional(_) | :fixed(_)
}
