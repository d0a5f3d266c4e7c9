// Finds the mistakes in a declaration, so that they show up before any record does.
import ./layouts { Field, FileLayout, Layout }
import ./numbers

// Every mistake in a declaration, each as a sentence for its programmer.
pub data BadLayout { mistakes: List<Text> }

pub BadLayout is Shown {
  fn text(self) -> Text { @mistakes.join("\n") }
}

internal fn find_mistakes(file: FileLayout) -> List<Text> {
  var mistakes = List<Text>()
  for name in repeats(file.details.map(layout => layout.name)) {
    mistakes.push("{name}: more than one layout has this name")
  }

  for layout in file.details { check_layout(layout, edit mistakes) }
  mistakes
}

fn check_layout(layout: Layout, edit mistakes: List<Text>) {
  if not 1 <= layout.length <= Size.max_items() {
    mistakes.push("{layout.name}: a line can't have {layout.length} columns")
    return
  }

  for index, field in layout.fields {
    if field_mistake(field, layout.length, layout.fields[..index]) is some(mistake) {
      mistakes.push("{layout.name}, {field.name}: {mistake}")
    }
  }
}

fn field_mistake(field: Field, length: Int, earlier: [Field]) -> Text? {
  if not field.is_within(length) {
    return "columns {field.first} to {field.last} aren't a range within 1 to {length}"
  }

  if earlier.first_where(other => other.overlaps(field)) is some(other) {
    return "overlaps {other.name}"
  }

  if field.picture is :date(date) and date.order.width != field.width() {
    return "{date.order} takes {date.order.width} columns, and not {field.width()}"
  }

  if field.picture is :number(number) and numbers.sign_width(number.sign, false) == field.width() {
    return "the sign leaves no column for a digit"
  }

  if field.source is :fixed(value) {
    _ = field.encode(value) catch reason { return "its fixed value {reason}" }
  }

  none
}

// Returns each name that's in the list more than once.
fn repeats(names: [Text]) -> List<Text> {
  var seen = Set<Text>(), repeated = List<Text>()
  for name in names {
    if seen.has(name) { repeated.push_unique(name) }
    seen.add(name)
  }

  repeated
}
