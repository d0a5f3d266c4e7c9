// The file in order, with an entry where each group begins and ends.
import ./grouping { Turn }
import ./rows { Row }

// A group's opening and closing have its header and trailer, if it has them.
internal data Entry { mark: Mark, row: Row? }

// An opening or a closing holds the group's level, and the index of its first record. The file has
// none.
internal type Mark = opening(Size, Size?) | closing(Size, Size?) | detail

// Puts each record's rows between the openings and closings of its groups, which have no rows yet.
internal fn nest(turns: [Turn], level_count: Size, take details: List<List<Row>>) -> List<Entry> {
  var entries = List<Entry>(), open = List<Size?>()
  open_group(none, edit open, edit entries)
  for turn in turns {
    while open.size > turn.opens { close_group(edit open, edit entries) }
    while open.size < level_count { open_group(turn.record, edit open, edit entries) }
    for row in replace(edit details[turn.record], []) { entries.push(Entry { mark: :detail, row }) }
  }

  while open.size > 0 { close_group(edit open, edit entries) }
  entries
}

// `open` has the first record of each group that's open, by level.
fn open_group(first_record: Size?, edit open: List<Size?>, edit entries: List<Entry>) {
  entries.push(Entry { mark: :opening(open.size, first_record), row: none })
  open.push(first_record)
}

fn close_group(edit open: List<Size?>, edit entries: List<Entry>) {
  first_record = open.remove(open.size - 1)
  entries.push(Entry { mark: :closing(open.size, first_record), row: none })
}

// Returns where each group at `level` starts and ends, from its opening to just past its closing.
internal fn spans(entries: [Entry], level: Size) -> List<(Size, Size)> {
  var found = List<(Size, Size)>(), start: Size = 0
  for at, entry in entries {
    if entry.mark is :opening(opened, _) and opened == level { start = at }
    if entry.mark is :closing(closed, _) and closed == level { found.push((start, at + 1)) }
  }

  found
}
