// The file in order, with an entry where each group begins and ends.
import ./grouping { Turn }
import ./layouts { Layout }
import ./rows { Row }

// A group's opening and closing have its header and trailer, if it has them.
internal data Entry { mark: Mark, row: Row? }

// An opening or a closing holds the group's level, and the index of its first record. The file has
// none.
internal type Mark = opening(Size, Size?) | closing(Size, Size?) | detail

// Puts each record's rows between the openings and closings of its groups, which have no rows yet.
internal fn nest(turns: [Turn], level_count: Size, take details: List<List<Row>>) -> List<Entry> {
  proved require every i, turn in turns {
    every earlier in turns[..i] { earlier.record != turn.record }
  }

  claim rows_in(result) == rows_of(turns, old details)

  var entries = List<Entry>(), open = List<Size?>()
  open_group(none, edit open, edit entries)
  for at, turn in turns {
    invariant every later in turns[at..] {
      details.get(later.record) == (old details).get(later.record)
    }

    spec before = rows_in(entries)
    while open.size > turn.opens {
      invariant rows_in(entries) == before

      close_group(edit open, edit entries)
    }

    while open.size < level_count {
      invariant rows_in(entries) == before

      open_group(turn.record, edit open, edit entries)
    }

    add_details(replace(edit details[turn.record], []), edit entries)
  }

  while open.size > 0 { close_group(edit open, edit entries) }

  entries
}

fn add_details(take rows: List<Row>, edit entries: List<Entry>) {
  claim rows_in(entries) == rows_in(old entries) + old rows

  for row in take rows { entries.push(Entry { mark: :detail, row }) }
}

// `open` has the first record of each group that's open, by level.
fn open_group(first_record: Size?, edit open: List<Size?>, edit entries: List<Entry>) {
  entries.push(Entry { mark: :opening(open.size, first_record), row: none })
  open.push(first_record)
}

fn close_group(edit open: List<Size?>, edit entries: List<Entry>) {
  first_record = open.remove(open.size - 1)
  entries.push(Entry { mark: :closing(open.size, first_record), row: none })
}

// Returns where each group at `level` starts and ends, from its opening to just past its closing.
internal fn spans(entries: [Entry], level: Size) -> List<(Size, Size)> {
  var found = List<(Size, Size)>(), start: Size = 0
  for at, entry in entries {
    if entry.mark is :opening(opened, _) and opened == level { start = at }
    if entry.mark is :closing(closed, _) and closed == level { found.push((start, at + 1)) }
  }

  found
}

internal spec fn have_their_shapes(entries: [Entry], layouts: [Layout]) -> Bool {
  every entry in entries { entry.has_its_shape(layouts) }
}

internal spec fn Entry.has_its_shape(self, layouts: [Layout]) -> Bool {
  if @row is some(row) { row.has_its_shape(layouts) } else { true }
}

internal spec fn rows_in(entries: [Entry]) -> [Row] {
  entries.flat_map(entry => if entry.row is some(row) { [row] } else { [] })
}

// Each turn's rows, one turn after another.
internal spec fn rows_of(turns: [Turn], details: [List<Row>]) -> [Row] {
  turns.flat_map(turn => if turn.record < details.size { details[turn.record] } else { [] })
}

internal proof fn nesting_keeps_shapes(
  entries: [Entry],
  turns: [Turn],
  details: [List<Row>],
  layouts: [Layout],
) {
  require rows_in(entries) == rows_of(turns, details)
  require every rows in details {
    every row in rows { row.has_its_shape(layouts) }
  }

  claim have_their_shapes(entries, layouts)
}
