// Finds the mistakes in a declaration, so that they show up before any record does.
import decimal { Places }
import ./layouts {
  Blocks, Field, FileLayout, Layout, Limit, Measure, Selection, have_distinct_names,
}
import ./measures { Coverage, Mistake, check_coverage, check_measure, names_in }
import ./numbers
import ./pictures { NumberPicture }
import ./promises {
  details_in, limits_at, measure_in, most_units, places_measured, sees_every_layout,
  sees_shared_values, takes_file_values,
}
import ./tallies { can_measure }

// Every mistake in a declaration, each as a sentence for its programmer.
pub data BadLayout { mistakes: List<Text> }

pub BadLayout is Shown {
  fn text(self) -> Text { @mistakes.join("\n") }
}

internal fn find_mistakes(file: FileLayout) -> List<Text> {
  claim if result.is_empty() {
    every layout in file.all_layouts() { layout.is_sound() }
  }

  claim if result.is_empty() { file.is_sound() and takes_file_values(file) }
  claim if result.is_empty() { sees_shared_values(file) }

  var mistakes = List<Text>()
  layouts = file.all_layouts()
  for name in repeats(names_in(file)) {
    mistakes.push("{name}: more than one layout or group has this name")
  }

  for name in repeats(file.values + file.groups.flat_map(group => group.keys)) {
    mistakes.push("{name}: more than one key or file value has this name")
  }

  for layout in layouts { check_layout(layout, edit mistakes) }
  check_file_values(file.values, layouts, edit mistakes)
  check_group_values(file, edit mistakes)
  check_amount_counts(file, edit mistakes)
  if file.blocks is some(blocks) { check_blocks(blocks, edit mistakes) }

  // The layouts that a total would skip are listed after all other mistakes.
  var skips = List<Text>()
  for at, layout in layouts {
    invariant if mistakes.is_empty() {
      every done in layouts[..at] { file.can_compute_all(done) }
    }

    invariant if skips.is_empty() {
      every done in layouts[..at] { skips_nothing(file, done) }
    }

    check_computed_fields(layout, file, edit mistakes, edit skips)
  }

  check_limits(file, edit mistakes, edit skips)
  mistakes + skips
}

fn check_computed_fields(
  layout: Layout,
  file: FileLayout,
  edit mistakes: List<Text>,
  edit skips: List<Text>,
) {
  claim mistakes.size >= old mistakes.size and skips.size >= old skips.size
  claim if mistakes.size == old mistakes.size and have_distinct_names(file.listed()) {
    file.can_compute_all(layout)
  }

  claim if skips.size == old skips.size { skips_nothing(file, layout) }

  for field in layout.fields {
    measure = layout.measure_of(field) else continue
    subject = subject_of(layout, field)
    check_shared_selection(measure, subject, file, edit skips)
    check_computed(field, measure, layout, file) catch Mistake { problem } {
      mistakes.push("{subject}: {problem}")
    }
  }
}

spec fn skips_nothing(file: FileLayout, layout: Layout) -> Bool {
  every field in layout.fields { sees_every_layout(file, measure_in(layout, field)) }
}

fn subject_of(layout: Layout, field: Field) -> Text { "{layout.name}, {field.name}" }

// Only a field's first mistake is reported, so the order of these checks shows.
fn check_computed(field: Field, measure: Measure, layout: Layout, file: FileLayout) {
  proved require measure == measure_in(layout, field)

  claim if succeeds and have_distinct_names(file.listed()) { file.can_compute(layout, field) }

  :number(picture) = field.picture else fail Mistake("only a number field can be computed")
  if field.is_amount() { check_amount(measure.of, layout, file) }

  // A sequence that restarts in the wrong place covers nothing. Its other mistakes come first, so
  // those are found as if it restarted at its own line's level.
  own_level = file.level_of(layout)
  covered = level_around(file.level_covered(layout, field), own_level)
  level = covered else own_level
  coverage = Coverage(level, file.reach_of(layout, field, level), file)

  check_places(picture, check_measure(measure, coverage, file))
  if field.source is :block_count { check_block_count(layout, own_level, file) }
  if field.source is :hash(_) { check_hash_total(picture) }
  if covered is none {
    fail Mistake("can restart only in something that its line is inside")
  }

  check_coverage(measure.of, coverage, file)
}

// Returns the level, if a line at `own_level` is inside its groups.
fn level_around(level: Size?, own_level: Size) -> Size? {
  if level is some(outer) and outer <= own_level { outer } else { none }
}

fn check_places(picture: NumberPicture, measured: Places) {
  if picture.places != measured {
    fail Mistake("has {picture.places} decimal places, and what it measures has {measured}")
  }
}

fn check_block_count(layout: Layout, level: Size, file: FileLayout) {
  if file.blocks is none or level != 0 or file.is_balancing(layout) {
    fail Mistake("a block count goes in the header or trailer of a file that has blocks")
  }
}

fn check_hash_total(picture: NumberPicture) {
  if picture.sign is not :unsigned { fail Mistake("a hash total can't have a sign") }
}

fn check_amount(selection: Selection, layout: Layout, file: FileLayout) {
  if not file.is_balancing(layout) { fail Mistake("an amount goes in a balancing line") }
  :named(names) = selection else return
  if file.all_balancing().first_where(other => names.has(other.name)) is some(other) {
    fail Mistake("{other.name} is a balancing line, which no amount includes")
  }
}

fn check_amount_counts(file: FileLayout, edit mistakes: List<Text>) {
  claim mistakes.size >= old mistakes.size
  claim if mistakes.size == old mistakes.size {
    every layout in file.listed_balancing() { layout.has_one_amount() }
  }

  for layout in file.all_balancing() {
    count = layout.fields.count(field => field.is_amount())
    if count != 1 {
      mistakes.push("{layout.name}: a balancing line needs one amount, and has {count}")
    }
  }
}

fn check_limits(file: FileLayout, edit mistakes: List<Text>, edit skips: List<Text>) {
  claim mistakes.size >= old mistakes.size and skips.size >= old skips.size
  claim if skips.size == old skips.size {
    every level in 0..file.groups.size + 2 {
      every limit in limits_at(file, level) { sees_every_layout(file, limit.measure) }
    }
  }

  for level, group in file.levels() {
    for limit in group.limits {
      subject = "{group.name}, limit on {limit.name()}"
      check_shared_selection(limit.measure, subject, file, edit skips)
      _ = check_limit(limit, level, file) catch Mistake { problem } {
        mistakes.push("{subject}: {problem}")
      }
    }
  }
}

// Fails with a limit's first mistake. Otherwise it returns the limit in the units of what it
// measures.
internal fn check_limit(limit: Limit, level: Size, file: FileLayout) -> i128 {
  spec details = details_in(file, :level(level))

  claim if succeeds {
    most_units(file, limit, level) == some(result)
      and places_measured(details, limit.measure) is some(places)
      and can_measure(details, limit.measure, places)
  }

  coverage = Coverage(level, :level(level), file)
  places = check_measure(limit.measure, coverage, file)
  :number(most) = limit.most else fail Mistake("must be a number")
  if most.units < 0 { fail Mistake("can't be negative") }
  units = most.units_at(places) else fail Mistake("has more decimal places than what it measures")
  check_coverage(limit.measure.of, coverage, file)
  units
}

// A line has its record's keys and the file's values even if it doesn't show them. But a `:having`
// reads columns, so a total by one of those would silently miss such a line's money.
fn check_shared_selection(
  measure: Measure,
  subject: Str,
  file: FileLayout,
  edit mistakes: List<Text>,
) {
  claim mistakes.size >= old mistakes.size
  claim (mistakes.size == old mistakes.size) == sees_every_layout(file, measure)

  :having(name, _) = measure.of else return
  addend = measure.field else return
  if not file.values.has(name) and not file.groups.any(group => group.keys.has(name)) { return }
  for layout in file.details {
    if layout.find(addend) is not none and layout.find(name) is none {
      mistakes.push(
        "{subject}: would skip the {addend} in {layout.name}, where no field shows {name}"
      )
    }
  }
}

// A value that no field takes would be lost, and a field that misspells its name left blank.
fn check_file_values(names: [Text], layouts: [Layout], edit mistakes: List<Text>) {
  claim mistakes.size >= old mistakes.size
  claim if mistakes.size == old mistakes.size {
    every name in names {
      any layout in layouts { promises.takes_value(layout, name) }
    }
  }

  for name in names {
    if not layouts.any(it => it.fields.any(field => field.name == name and field.is_supplied())) {
      mistakes.push("{name}: no field takes this file value")
    }
  }
}

// A header, a trailer or a balancing line speaks for all of its records, so it can show only what
// they all share.
fn check_group_values(file: FileLayout, edit mistakes: List<Text>) {
  claim mistakes.size >= old mistakes.size

  var shared = Set.of(file.values)
  for group in file.levels() {
    shared.extend(group.keys)
    for layout in group.added_layouts() {
      for field in layout.fields {
        if field.is_supplied() and not shared.has(field.name) {
          mistakes.push(
            "{subject_of(layout, field)}: isn't a file value, or a key of this group or one around it"
          )
        }
      }
    }
  }
}

fn check_blocks(blocks: Blocks, edit mistakes: List<Text>) {
  claim mistakes.size >= old mistakes.size
  claim if mistakes.size == old mistakes.size { blocks.lines >= 1 }

  if blocks.lines < 1 {
    mistakes.push("file: a block can't have {blocks.lines} lines")
  }

  for field in blocks.filler.fields {
    if field.source is not :fixed(_) {
      mistakes.push("{subject_of(blocks.filler, field)}: a filler's fields have to be fixed")
    }
  }
}

fn check_layout(layout: Layout, edit mistakes: List<Text>) {
  claim mistakes.size >= old mistakes.size
  claim if mistakes.size == old mistakes.size { layout.is_sound() }

  if not 1 <= layout.length <= Size.max_items() {
    mistakes.push("{layout.name}: a line can't have {layout.length} columns")
    return
  }

  for index, field in layout.fields {
    if field_mistake(field, layout.length, layout.fields[..index]) is some(mistake) {
      mistakes.push("{subject_of(layout, field)}: {mistake}")
    }
  }
}

fn field_mistake(field: Field, length: Int, earlier: [Field]) -> Text? {
  if not field.is_within(length) {
    return "columns {field.first} to {field.last} aren't a range within 1 to {length}"
  }

  if earlier.first_where(other => other.overlaps(field)) is some(other) {
    return "overlaps {other.name}"
  }

  if field.picture is :date(date) and date.order.width != field.width() {
    return "{date.order} takes {date.order.width} columns, and not {field.width()}"
  }

  if field.picture is :number(number) and number_mistake(number, field.width()) is some(mistake) {
    return mistake
  }

  if field.source is :fixed(value) {
    _ = field.encode(value) catch reason { return "its fixed value {reason}" }
  }

  none
}

fn number_mistake(picture: NumberPicture, width: Size) -> Text? {
  if picture.mark is not :implied and picture.places == 0 {
    return "has a decimal mark, and no decimal places"
  }

  needed = numbers.columns_for(1, picture, false)
  if needed <= width { return none }
  if picture.mark is :implied { return "the sign leaves no column for a digit" }
  "needs {needed} columns to show zero with its decimal mark, and has {width}"
}

// Returns each name that's in the list more than once.
fn repeats(names: [Text]) -> List<Text> {
  claim if result.is_empty() { names.all_distinct(name => name) }

  var seen = Set<Text>(), repeated = List<Text>()
  for name in names {
    if seen.has(name) { repeated.push_unique(name) }
    seen.add(name)
  }

  repeated
}
