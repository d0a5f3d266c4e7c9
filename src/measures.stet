// Checks what a computed field or a limit counts or adds up. Each check fails with the first
// mistake that it finds.
import decimal { Places }
import ./layouts { Field, FileLayout, Layout, Measure, Reach, Selection }
import ./promises { covers, has_places, places_in, places_measured }
import ./tallies { can_measure, has_given_condition }

internal data Mistake { problem: Text }

internal fn Mistake.new(problem: Str) -> Mistake { Mistake { problem } }

// What a measure can take in: all that's inside a group at `level`, where these layouts count as
// details.
internal data Coverage { level: Size, details: List<Layout> }

internal fn Coverage.new(level: Size, reach: Reach, file: FileLayout) -> Coverage {
  claim result.details == promises.details_in(file, reach)

  Coverage {
    // A balancing line is a record by itself.
    level: if reach is :line(_) { file.groups.size + 1 } else { level },
    details: file.details_in(reach),
  }
}

// Fails for a count or a total that would leave out what it was meant to cover, as a misspelled
// name would. Otherwise it returns the decimal places of what's measured.
internal fn check_measure(measure: Measure, coverage: Coverage, file: FileLayout) -> Places {
  claim if succeeds {
    can_measure(coverage.details, measure, result)
      and places_measured(coverage.details, measure) == some(result)
  }

  check_selection(measure.of, coverage.details, file)

  // This can't wait for `check_coverage`, or a total would blame the line for lacking its field.
  if coverage.first_outsider(measure.of, file) is some(outsider) and outsider is :balancing(_) {
    fail outsider.mistake()
  }

  check_addends(measure, coverage.details)
}

// Fails if something that's selected can never be covered. It would count as zero in every file,
// and a limit on it would limit nothing. This is the last check of a field or a limit.
internal fn check_coverage(selection: Selection, coverage: Coverage, file: FileLayout) {
  if coverage.first_outsider(selection, file) is some(outsider) { fail outsider.mistake() }
}

// A name that's selected, but isn't covered.
type Outsider = balancing(Text) | group_or_edge(Text) | filler(Text)

fn Outsider.mistake(self) -> Mistake {
  match self {
    :balancing(name) | :group_or_edge(name) => Mistake("{name} is outside what this covers")
    :filler(name) => Mistake("{name} is the filler, which isn't counted")
  }
}

// Balancing lines come first, as they're declared, and then the others as they're named.
fn Coverage.first_outsider(self, selection: Selection, file: FileLayout) -> Outsider? {
  :named(names) = selection else return none
  for level in 0..file.groups.size + 1 {
    for line in file.balancing_of(level) {
      if names.has(line.name) and not @details.has(line) { return :balancing(line.name) }
    }
  }

  for name in names {
    if file.blocks is some(blocks) and blocks.filler.name == name { return :filler(name) }
    if any outer in 0..@level { is_group_or_edge(name, outer, file) } {
      return :group_or_edge(name)
    }
  }

  none
}

// Whether the name is that of the group at `level`, or of its header or trailer.
fn is_group_or_edge(name: Str, level: Size, file: FileLayout) -> Bool {
  if level == 0 {
    return is_called(file.header, name) or is_called(file.trailer, name)
  }

  group = file.groups[level - 1]
  group.name == name or is_called(group.header, name) or is_called(group.trailer, name)
}

fn is_called(edge: Layout?, name: Str) -> Bool { edge is some(layout) and layout.name == name }

// `details` has the layouts that count as details for it.
fn check_selection(selection: Selection, details: [Layout], file: FileLayout) {
  claim if succeeds { has_given_condition(details, selection) }

  match selection {
    :lines => {}
    :details => if details.is_empty() { fail Mistake("there are no detail layouts") }
    :named(names) => {
      if names.is_empty() { fail Mistake("names no layout or group") }
      known = names_in(file)
      for name in names {
        if not known.has(name) { fail Mistake("{name} isn't a layout or a group") }
      }
    }
    :having(name, texts) => {
      if texts.is_empty() { fail Mistake("has no text to look for in {name}") }
      fields = fields_called(name, details)
      if fields.is_empty() { fail Mistake("no detail layout has a field {name}") }
      for field in fields {
        if field.is_computed() { fail Mistake("{name} is computed, so it can't select lines") }
      }

      if details.first_where(it => not agrees_on(it, name, has_same_text)) is some(layout) {
        fail Mistake("the fields called {name} in {layout.name} can be written differently")
      }

      for text in texts {
        if fields.any(field => i128(field.last) - field.first + 1 != text.size) {
          fail Mistake("\"{text}\" has to fill the columns of {name}, with any padding")
        }

        if not fields.any(field => field.can_show(text)) {
          fail Mistake("{name} is never written as \"{text}\"")
        }
      }
    }
  }
}

// Returns the decimal places that all of a total's fields share. A count has none.
fn check_addends(measure: Measure, details: [Layout]) -> Places {
  claim if succeeds {
    has_places(details, measure, result) and places_measured(details, measure) == some(result)
  }

  name = measure.field else return 0
  var all_places = List<Places>(), covered = List<Text>()
  for at, layout in details {
    invariant every done in details[..at] {
      not covers(measure, done, true)
        or any places in all_places { places_in(done, name) == some(places) }
    }

    term = tallies.term_for(measure, layout, true) else continue
    field = layout.fields[term.addend else continue]
    if field.is_computed() and not field.is_amount() {
      fail Mistake("{name} is computed, so it can't be added up")
    }

    :number(picture) = field.picture else fail Mistake("{name} isn't a number in {layout.name}")
    if not agrees_on(layout, name, has_same_value) {
      fail Mistake("the fields called {name} in {layout.name} can have different values")
    }

    all_places.push_unique(picture.places)
    covered.push(layout.name)
  }

  if measure.of is :named(names) and names.first_where(it => not covered.has(it)) is some(other) {
    fail Mistake("{other} isn't a detail layout with a field {name}")
  }

  if all_places.size > 1 {
    fail Mistake("the fields called {name} differ in their decimal places")
  }

  if covered.is_empty() { fail Mistake("no selected detail layout has a field {name}") }
  check_texts_can_add(measure.of, name, details)
  all_places[0]
}

// Fails if a total asks for a text that's only on lines which have nothing for it to add.
fn check_texts_can_add(selection: Selection, addend: Str, details: [Layout]) {
  :having(name, texts) = selection else return
  adding = details.filter(layout => layout.find(addend) is not none)
  fields = fields_called(name, adding)
  for text in texts {
    if not fields.any(field => field.can_show(text)) {
      fail Mistake("no detail layout with a field {addend} has \"{text}\" in {name}")
    }
  }
}

// Returns the first field of this name in each layout that has one.
fn fields_called(name: Str, layouts: [Layout]) -> List<Field> {
  layouts.filter_map(layout => layout.find(name).map(at => layout.fields[at]))
}

// Whether all the fields of this name are alike. A total or a condition reads only the first.
fn agrees_on(layout: Layout, name: Str, are_alike: fn(Field, Field) -> Bool) -> Bool {
  first = layout.fields[layout.find(name) else return true]
  layout.fields.all(field => field.name != name or are_alike(first, field))
}

fn has_same_value(a: Field, b: Field) -> Bool {
  a.is_supplied() and b.is_supplied() or a.source == b.source
}

// The columns may be any Ints here, since a layout's other mistakes don't stop these checks.
fn has_same_text(a: Field, b: Field) -> Bool {
  a.source == b.source
    and a.picture == b.picture
    and i128(a.last) - a.first == i128(b.last) - b.first
}

internal fn names_in(file: FileLayout) -> List<Text> {
  file.all_layouts().map(layout => layout.name) + file.groups.map(group => group.name)
}
