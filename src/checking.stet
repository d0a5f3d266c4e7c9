// Finds the mistakes in a declaration, so that they show up before any record does.
import decimal { Places }
import ./layouts {
  Blocks, Field, FileLayout, Layout, Limit, Measure, Reach, Selection, have_distinct_names,
}
import ./numbers
import ./pictures { NumberPicture }
import ./promises {
  covers, details_in, is_given, is_key, most_units, places_in, places_measured, sees_every_layout,
  sees_shared_values, takes_file_values,
}
import ./tallies { can_measure, has_given_condition }

// Every mistake in a declaration, each as a sentence for its programmer.
pub data BadLayout { mistakes: List<Text> }

pub BadLayout is Shown {
  fn text(self) -> Text { @mistakes.join("\n") }
}

internal fn find_mistakes(file: FileLayout) -> List<Text> {
  claim if result.is_empty() {
    every layout in file.all_layouts() { layout.is_sound() }
  }

  claim if result.is_empty() { file.is_sound() and takes_file_values(file) }
  claim if result.is_empty() { sees_shared_values(file) }

  var mistakes = List<Text>()
  layouts = file.all_layouts()
  for name in repeats(names_in(file)) {
    mistakes.push("{name}: more than one layout or group has this name")
  }

  for name in repeats(file.values + file.groups.flat_map(group => group.keys)) {
    mistakes.push("{name}: more than one key or file value has this name")
  }

  for layout in layouts { check_layout(layout, edit mistakes) }
  check_file_values(file.values, layouts, edit mistakes)
  check_edge_values(file, edit mistakes)
  check_amount_counts(file, edit mistakes)
  if file.blocks is some(blocks) { check_blocks(blocks, edit mistakes) }
  for at, layout in layouts {
    invariant if mistakes.is_empty() {
      every done in layouts[..at] { file.can_compute_all(done) }
    }

    check_computed_fields(layout, file, edit mistakes)
  }

  check_limits(file, edit mistakes)
  check_shared_selections(file, edit mistakes)
  mistakes
}

data Mistake { problem: Text }

fn Mistake.new(problem: Str) -> Mistake { Mistake { problem } }

fn check_computed_fields(layout: Layout, file: FileLayout, edit mistakes: List<Text>) {
  claim mistakes.size >= old mistakes.size
  claim if mistakes.size == old mistakes.size and have_distinct_names(file.listed()) {
    file.can_compute_all(layout)
  }

  for field in layout.fields {
    check_computed(field, layout, file) catch Mistake { problem } {
      mistakes.push("{layout.name}, {field.name}: {problem}")
    }
  }
}

fn check_computed(field: Field, layout: Layout, file: FileLayout) {
  claim if succeeds and have_distinct_names(file.listed()) {
    is_given(field) or file.can_compute(layout, field)
  }

  measure = layout.measure_of(field) else return
  :number(picture) = field.picture else fail Mistake("only a number field can be computed")
  if field.is_amount() { check_amount(measure.of, layout, file) }

  own_level = file.level_of(layout)
  covered = file.level_covered(layout, field)
  reach = file.reach_of(layout, field, min(covered else own_level, own_level))
  places = places_of(measure, reach, file)
  if picture.places != places {
    fail Mistake("has {picture.places} decimal places, and what it measures has {places}")
  }

  is_files_edge = own_level == 0 and not file.is_balancing(layout)
  if field.source is :block_count and (file.blocks is none or not is_files_edge) {
    fail Mistake("a block count goes in the header or trailer of a file that has blocks")
  }

  if field.source is :hash(_) and picture.sign is not :unsigned {
    fail Mistake("a hash total can't have a sign")
  }

  if covered is some(level) and level <= own_level {
    // A balancing line is a record by itself.
    check_reach(measure.of, if reach is :line(_) { file.groups.size + 1 } else { level }, file)
  } else {
    fail Mistake("can restart only in something that its line is inside")
  }
}

fn check_amount(selection: Selection, layout: Layout, file: FileLayout) {
  if not file.is_balancing(layout) { fail Mistake("an amount goes in a balancing line") }
  :named(names) = selection else return
  if file.all_balancing().first_where(other => names.has(other.name)) is some(other) {
    fail Mistake("{other.name} is a balancing line, which no amount includes")
  }
}

fn check_amount_counts(file: FileLayout, edit mistakes: List<Text>) {
  claim mistakes.size >= old mistakes.size
  claim if mistakes.size == old mistakes.size {
    every layout in file.listed_balancing() { layout.has_one_amount() }
  }

  for layout in file.all_balancing() {
    count = layout.fields.count(field => field.is_amount())
    if count != 1 {
      mistakes.push("{layout.name}: a balancing line needs one amount, and has {count}")
    }
  }
}

fn check_limits(file: FileLayout, edit mistakes: List<Text>) {
  claim mistakes.size >= old mistakes.size

  for level, group in file.levels() {
    for limit in group.limits {
      check_limit(limit, level, file) catch Mistake { problem } {
        mistakes.push("{group.name}, limit on {limit.name()}: {problem}")
      }
    }
  }
}

fn check_limit(limit: Limit, level: Size, file: FileLayout) {
  _ = units_of_limit(limit, level, file)
  check_reach(limit.measure.of, level, file)
}

fn check_shared_selections(file: FileLayout, edit mistakes: List<Text>) {
  claim mistakes.size >= old mistakes.size
  claim if mistakes.size == old mistakes.size { sees_shared_values(file) }

  for layout in file.all_layouts() {
    for field in layout.fields {
      measure = layout.measure_of(field) else continue
      check_shared_selection(measure, "{layout.name}, {field.name}", file, edit mistakes)
    }
  }

  for group in file.levels() {
    for limit in group.limits {
      subject = "{group.name}, limit on {limit.name()}"
      check_shared_selection(limit.measure, subject, file, edit mistakes)
    }
  }
}

// A line has its record's keys and the file's values even if it doesn't show them. But a `:having`
// reads columns, so a total by one of those would silently miss such a line's money.
fn check_shared_selection(
  measure: Measure,
  subject: Str,
  file: FileLayout,
  edit mistakes: List<Text>,
) {
  claim mistakes.size >= old mistakes.size
  claim (mistakes.size == old mistakes.size) == sees_every_layout(file, measure)

  :having(name, _) = measure.of else return
  addend = measure.field else return
  if not file.values.has(name) and not file.groups.any(group => group.keys.has(name)) { return }
  for layout in file.details {
    if layout.find(addend) is not none and layout.find(name) is none {
      mistakes.push(
        "{subject}: would skip the {addend} in {layout.name}, where no field shows {name}"
      )
    }
  }
}

// Fails if something that's selected can never be in a group at `level`. It would count as zero in
// every file, and a limit on it would limit nothing.
fn check_reach(selection: Selection, level: Size, file: FileLayout) {
  :named(names) = selection else return
  outside = file.levels()[..level]
  for name in names {
    if file.blocks is some(blocks) and blocks.filler.name == name {
      fail Mistake("{name} is the filler, which isn't counted")
    }

    is_outer_group = file.groups[..max(level - 1, 0)].any(group => group.name == name)
    if is_outer_group or outside.any(group => group.edges().any(edge => edge.name == name)) {
      fail Mistake("{name} is outside what this covers")
    }
  }
}

// Returns a limit in the units of what it measures.
internal fn units_of_limit(limit: Limit, level: Size, file: FileLayout) -> i128 {
  spec details = details_in(file, :level(level))

  claim if succeeds {
    most_units(file, limit, level) == some(result)
      and places_measured(details, limit.measure) is some(places)
      and can_measure(details, limit.measure, places)
  }

  places = places_of(limit.measure, :level(level), file)
  :number(most) = limit.most else fail Mistake("must be a number")
  if most.units < 0 { fail Mistake("can't be negative") }
  most.units_at(places) else fail Mistake("has more decimal places than what it measures")
}

// Returns the decimal places of a count or a total. It fails for one that would leave out what it
// was meant to cover, as a misspelled name would.
fn places_of(measure: Measure, reach: Reach, file: FileLayout) -> Places {
  claim if succeeds {
    can_measure(details_in(file, reach), measure, result)
      and places_measured(details_in(file, reach), measure) == some(result)
  }

  details = file.details_in(reach)
  check_selection(measure.of, details, file)
  name = measure.field else return 0

  var all_places = List<Places>(), covered = List<Text>()
  for at, layout in details {
    invariant every done in details[..at] {
      not covers(measure, done, true)
        or any places in all_places { places_in(done, name) == some(places) }
    }

    term = tallies.term_for(measure, layout, true) else continue
    field = layout.fields[term.addend else continue]
    if field.is_computed() and not field.is_amount() {
      fail Mistake("{name} is computed, so it can't be added up")
    }

    :number(picture) = field.picture else fail Mistake("{name} isn't a number in {layout.name}")
    if not agrees_on(layout, name, has_same_value) {
      fail Mistake("the fields called {name} in {layout.name} can have different values")
    }

    all_places.push_unique(picture.places)
    covered.push(layout.name)
  }

  if measure.of is :named(names) and names.first_where(it => not covered.has(it)) is some(other) {
    fail Mistake("{other} isn't a detail layout with a field {name}")
  }

  if all_places.size > 1 {
    fail Mistake("the fields called {name} differ in their decimal places")
  }

  if covered.is_empty() { fail Mistake("no selected detail layout has a field {name}") }
  check_texts_can_add(measure.of, name, details)
  all_places[0]
}

// Fails if a total asks for a text that's only on lines which have nothing for it to add.
fn check_texts_can_add(selection: Selection, addend: Str, details: [Layout]) {
  :having(name, texts) = selection else return
  adding = details.filter(layout => layout.find(addend) is not none)
  fields = fields_called(name, adding)
  for text in texts {
    if not fields.any(field => field.can_show(text)) {
      fail Mistake("no detail layout with a field {addend} has \"{text}\" in {name}")
    }
  }
}

// `details` has the layouts that count as details for it.
fn check_selection(selection: Selection, details: [Layout], file: FileLayout) {
  claim if succeeds { has_given_condition(details, selection) }

  match selection {
    :lines => {}
    :details => if details.is_empty() { fail Mistake("there are no detail layouts") }
    :named(names) => {
      if names.is_empty() { fail Mistake("names no layout or group") }
      known = names_in(file)
      for name in names {
        if not known.has(name) { fail Mistake("{name} isn't a layout or a group") }
      }

      for layout in file.all_balancing() {
        if names.has(layout.name) and not details.has(layout) {
          fail Mistake("{layout.name} is outside what this covers")
        }
      }
    }
    :having(name, texts) => {
      if texts.is_empty() { fail Mistake("has no text to look for in {name}") }
      fields = fields_called(name, details)
      if fields.is_empty() { fail Mistake("no detail layout has a field {name}") }
      for field in fields {
        if field.is_computed() { fail Mistake("{name} is computed, so it can't select lines") }
      }

      if details.first_where(it => not agrees_on(it, name, has_same_text)) is some(layout) {
        fail Mistake("the fields called {name} in {layout.name} can be written differently")
      }

      for text in texts {
        if fields.any(field => i128(field.last) - field.first + 1 != text.size) {
          fail Mistake("\"{text}\" has to fill the columns of {name}, with any padding")
        }

        if not fields.any(field => field.can_show(text)) {
          fail Mistake("{name} is never written as \"{text}\"")
        }
      }
    }
  }
}

// Returns the first field of this name in each layout that has one.
fn fields_called(name: Str, layouts: [Layout]) -> List<Field> {
  layouts.filter_map(layout => layout.find(name).map(at => layout.fields[at]))
}

// Whether all the fields of this name are alike. A total or a condition reads only the first.
fn agrees_on(layout: Layout, name: Str, are_alike: fn(Field, Field) -> Bool) -> Bool {
  first = layout.fields[layout.find(name) else return true]
  layout.fields.all(field => field.name != name or are_alike(first, field))
}

fn has_same_value(a: Field, b: Field) -> Bool {
  a.is_supplied() and b.is_supplied() or a.source == b.source
}

// The columns may be any Ints here, since a layout's other mistakes don't stop these checks.
fn has_same_text(a: Field, b: Field) -> Bool {
  a.source == b.source
    and a.picture == b.picture
    and i128(a.last) - a.first == i128(b.last) - b.first
}

fn names_in(file: FileLayout) -> List<Text> {
  file.all_layouts().map(layout => layout.name) + file.groups.map(group => group.name)
}

// A value that no field takes would be lost, and a field that misspells its name left blank.
fn check_file_values(names: [Text], layouts: [Layout], edit mistakes: List<Text>) {
  claim mistakes.size >= old mistakes.size
  claim if mistakes.size == old mistakes.size {
    every name in names {
      any layout in layouts { promises.takes_value(layout, name) }
    }
  }

  for name in names {
    if not layouts.any(it => it.fields.any(field => field.name == name and field.is_supplied())) {
      mistakes.push("{name}: no field takes this file value")
    }
  }
}

// A header, a trailer or a balancing line speaks for all of its records, so it can show only what
// they all share.
fn check_edge_values(file: FileLayout, edit mistakes: List<Text>) {
  claim mistakes.size >= old mistakes.size

  var shared = Set.of(file.values)
  for group in file.levels() {
    shared.extend(group.keys)
    for layout in group.own_layouts() {
      for field in layout.fields {
        if field.is_supplied() and not shared.has(field.name) {
          mistakes.push(
            "{layout.name}, {field.name}: isn't a file value, or a key of this group or one around it"
          )
        }
      }
    }
  }
}

fn check_blocks(blocks: Blocks, edit mistakes: List<Text>) {
  claim mistakes.size >= old mistakes.size
  claim if mistakes.size == old mistakes.size { blocks.lines >= 1 }

  if blocks.lines < 1 {
    mistakes.push("file: a block can't have {blocks.lines} lines")
  }

  for field in blocks.filler.fields {
    if field.source is not :fixed(_) {
      mistakes.push("{blocks.filler.name}, {field.name}: a filler's fields have to be fixed")
    }
  }
}

fn check_layout(layout: Layout, edit mistakes: List<Text>) {
  claim mistakes.size >= old mistakes.size
  claim if mistakes.size == old mistakes.size { layout.is_sound() }

  if not 1 <= layout.length <= Size.max_items() {
    mistakes.push("{layout.name}: a line can't have {layout.length} columns")
    return
  }

  for index, field in layout.fields {
    if field_mistake(field, layout.length, layout.fields[..index]) is some(mistake) {
      mistakes.push("{layout.name}, {field.name}: {mistake}")
    }
  }
}

fn field_mistake(field: Field, length: Int, earlier: [Field]) -> Text? {
  if not field.is_within(length) {
    return "columns {field.first} to {field.last} aren't a range within 1 to {length}"
  }

  if earlier.first_where(other => other.overlaps(field)) is some(other) {
    return "overlaps {other.name}"
  }

  if field.picture is :date(date) and date.order.width != field.width() {
    return "{date.order} takes {date.order.width} columns, and not {field.width()}"
  }

  if field.picture is :number(number) and number_mistake(number, field.width()) is some(mistake) {
    return mistake
  }

  if field.source is :fixed(value) {
    _ = field.encode(value) catch reason { return "its fixed value {reason}" }
  }

  none
}

fn number_mistake(picture: NumberPicture, width: Size) -> Text? {
  if picture.mark is not :implied and picture.places == 0 {
    return "has a decimal mark, and no decimal places"
  }

  needed = numbers.columns_for(1, picture, false)
  if needed <= width { return none }
  if picture.mark is :implied { return "the sign leaves no column for a digit" }
  "needs {needed} columns to show zero with its decimal mark, and has {width}"
}

// Returns each name that's in the list more than once.
fn repeats(names: [Text]) -> List<Text> {
  claim if result.is_empty() { names.all_distinct(name => name) }

  var seen = Set<Text>(), repeated = List<Text>()
  for name in names {
    if seen.has(name) { repeated.push_unique(name) }
    seen.add(name)
  }

  repeated
}
