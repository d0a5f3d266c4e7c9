// Finds the mistakes in a declaration, so that they show up before any record does.
import ./layouts { Field, FileLayout, Layout }
import ./numbers

// Every mistake in a declaration, each as a sentence for its programmer.
pub data BadLayout { mistakes: List<Text> }

pub BadLayout is Shown {
  fn text(self) -> Text { @mistakes.join("\n") }
}

internal fn find_mistakes(file: FileLayout) -> List<Text> {
  var mistakes = List<Text>()
  layouts = file.all_layouts()
  for name in repeats(layouts.map(layout => layout.name) + file.groups.map(group => group.name)) {
    mistakes.push("{name}: more than one layout or group has this name")
  }

  for name in repeats(file.values + file.groups.flat_map(group => group.keys)) {
    mistakes.push("{name}: more than one key or file value has this name")
  }

  for layout in layouts { check_layout(layout, edit mistakes) }
  check_edge_values(file, edit mistakes)
  mistakes
}

// A header or a trailer speaks for all of its records, so it can show only what they all share.
fn check_edge_values(file: FileLayout, edit mistakes: List<Text>) {
  var shared = Set.of(file.values)
  for group in file.levels() {
    shared.extend(group.keys)
    for layout in group.edges() {
      for field in layout.fields {
        if field.is_supplied() and not shared.has(field.name) {
          mistakes.push(
            "{layout.name}, {field.name}: isn't a file value, or a key of this group or one around it"
          )
        }
      }
    }
  }
}

fn check_layout(layout: Layout, edit mistakes: List<Text>) {
  if not 1 <= layout.length <= Size.max_items() {
    mistakes.push("{layout.name}: a line can't have {layout.length} columns")
    return
  }

  for index, field in layout.fields {
    if field_mistake(field, layout.length, layout.fields[..index]) is some(mistake) {
      mistakes.push("{layout.name}, {field.name}: {mistake}")
    }
  }
}

fn field_mistake(field: Field, length: Int, earlier: [Field]) -> Text? {
  if not field.is_within(length) {
    return "columns {field.first} to {field.last} aren't a range within 1 to {length}"
  }

  if earlier.first_where(other => other.overlaps(field)) is some(other) {
    return "overlaps {other.name}"
  }

  if field.picture is :date(date) and date.order.width != field.width() {
    return "{date.order} takes {date.order.width} columns, and not {field.width()}"
  }

  if field.picture is :number(number) and numbers.sign_width(number.sign, false) == field.width() {
    return "the sign leaves no column for a digit"
  }

  if field.source is :fixed(value) {
    _ = field.encode(value) catch reason { return "its fixed value {reason}" }
  }

  none
}

// Returns each name that's in the list more than once.
fn repeats(names: [Text]) -> List<Text> {
  var seen = Set<Text>(), repeated = List<Text>()
  for name in names {
    if seen.has(name) { repeated.push_unique(name) }
    seen.add(name)
  }

  repeated
}
