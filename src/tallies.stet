// What each part of the file adds to a count or a total. It's read from the rows themselves, so a
// total can't include anything that wasn't written.
part proofs/weights

import ./drafting { are_drafted, is_drafted }
import ./entries { Entry }
import ./layouts { Field, FileLayout, Layout, Measure, Reach, Selection }
import ./promises {
  Job, counts_groups, covers, details_in, reaches, field_named, has_places, is_given, line_share,
}
import ./rows { Row }

internal data Tally {
  wanted: Set<List<u8>>,      // The texts of a `:having`.
  counts_groups: List<Bool>,  // By level.
  terms: List<Term?>,         // By layout. A layout that the measure leaves out has none.
}

// What a row adds: the number in the field at index `addend`, or else 1. If there's a `condition`,
// that field has to have a wanted text.
internal data Term { condition: Field?, addend: Size? }

internal fn Tally.new(measure: Measure, reach: Reach, file: FileLayout) -> Tally {
  claim result.is_for(measure, reach, file)

  detail_count = file.details.size + file.all_balancing().size
  var terms = List<Term?>()
  for index, layout in file.all_layouts() {
    term = term_for(measure, layout, index < detail_count)
    terms.push(if file.reaches(reach, layout) { term } else { none })
  }

  var counts_groups = List.filled(file.groups.size + 2, false)
  if measure.field is none and measure.of is :named(names) {
    for index, group in file.groups { counts_groups[index + 1] = names.has(group.name) }
  }

  Tally { wanted: wanted_by(measure.of), counts_groups, terms }
}

fn wanted_by(selection: Selection) -> Set<List<u8>> {
  claim are_wanted_by(result, selection)

  :having(_, texts) = selection else return Set()
  Set.of(texts.map(text => copy text.bytes))
}

internal fn term_for(measure: Measure, layout: Layout, is_detail: Bool) -> Term? {
  claim is_term_for(result, measure, layout, is_detail)

  is_selected = match measure.of {
    :lines => true
    :named(names) => names.has(layout.name)
    :details | :having(_, _) => is_detail
  }

  if not is_selected { return none }
  var term = Term { condition: none, addend: none }
  if measure.of is :having(name, _) { term.condition = layout.fields[try layout.find(name)] }

  if measure.field is some(name) {
    if not is_detail { return none }
    term.addend = try layout.find(name)
  }

  term
}

internal fn Tally.of_row(self, row: Row) -> i128 {
  claim result == @row_weight(row)

  term = @terms[row.layout] else return 0
  if term.condition is some(field) and not @wanted.has(row.columns(field)) { return 0 }
  if term.addend is some(field) { row.units[field] } else { 1 }
}

internal fn Tally.takes_in(self, layout: Size) -> Bool { @terms.get(layout) is some(some(_)) }

internal fn Tally.of_rows(self, rows: [Row]) -> i128 {
  claim result == rows.sum(row => @row_weight(row))

  var sum: i128 = 0
  for row in rows { sum += @of_row(row) }
  sum
}

// Returns what a group adds by itself, with its header and trailer. Those never have an addend or a
// condition.
internal fn Tally.of_group(self, level: Size, header: Size?, trailer: Size?) -> Int {
  claim result == @opening_weight(level, header) + @edge_weight(trailer)

  Int(@counts_groups[level])
    + [header, trailer].count(edge => edge is some(layout) and @terms[layout] is not none)
}

internal fn Tally.of_entry(self, entry: Entry) -> i128 {
  claim result == @weight(entry)

  line = if entry.row is some(row) { @of_row(row) } else { 0 }
  if entry.slot is :opening(level, _) and @counts_groups[level] { line + 1 } else { line }
}

internal fn Tally.of_entries(self, entries: [Entry]) -> i128 {
  claim result == entries.sum(entry => @weight(entry))

  var sum: i128 = 0
  for entry in entries { sum += @of_entry(entry) }
  sum
}

// What an entry should add: its line's part, and 1 if it opens a group that's being counted.
internal spec fn Tally.weight(self, entry: Entry) -> Int {
  opens_counted = entry.slot is :opening(level, _) and @counts_groups.get(level) == some(true)
  Int(opens_counted) + if entry.row is some(row) { @row_weight(row) } else { 0 }
}

internal spec fn Tally.row_weight(self, row: Row) -> Int {
  opaque

  some(some(term)) = @terms.get(row.layout) else return 0
  if term.condition is some(condition) and not @wants(condition, row.bytes) { return 0 }
  field = term.addend else return 1
  row.units.get(field) else 0
}

spec fn Tally.wants(self, field: Field, line: [u8]) -> Bool {
  1 <= field.first <= field.last + 1 <= line.size + 1
    and @wanted.has(line[field.first - 1..field.last])
}
