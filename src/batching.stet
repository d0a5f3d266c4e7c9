// Starts a new group wherever one of its counts or totals would overflow.
import ./grouping { Turn }
import ./rows { Row }
import ./tallies { Tally }

// The range that a count or a total has to stay in, for each group at `level`.
internal data Bound {
  level: Size,
  tally: Tally,
  low: i128,
  high: i128,
  // By level: what it adds to open and close a group there, and all inside it.
  overheads: List<Int>,
}

internal fn Bound.allows(self, sum: i128) -> Bool { @low <= sum <= @high }

// Returns the turns, with a new group opened for each record that its group has no room for.
// `bounds` has the innermost first, since a new inner group takes room in those around it.
internal fn split(turns: [Turn], details: [List<Row>], bounds: [Bound]) -> List<Turn> {
  // It only opens more groups. It never drops or moves a record, or merges two groups.
  claim result.size == turns.size
  claim every at, turn in result {
    turn.record == turns[at].record and turn.opens <= turns[at].opens
  }

  var split_turns = List<Turn>(), sums = List.filled(bounds.size, i128(0))
  for turn in turns {
    amounts = bounds.map(bound => bound.tally.of_rows(details[turn.record]))
    opens = level_to_open(bounds, sums, amounts, turn.opens)
    for index, bound in bounds {
      sums[index] = bound.sum_after(sums[index], amounts[index], opens)
    }

    split_turns.push(Turn { record: turn.record, opens })
  }

  split_turns
}

// `by_keys` is the level that the record would open if every group had room.
fn level_to_open(bounds: [Bound], sums: [i128], amounts: [i128], by_keys: Size) -> Size {
  var opens = by_keys
  for index, bound in bounds {
    if bound.level < opens
        and not bound.allows(bound.sum_after(sums[index], amounts[index], opens)) {
      opens = bound.level
    }
  }

  opens
}

// Returns the sum for the group that a record goes in. Trailers are counted as soon as their groups
// open, so there's always room to close them.
fn Bound.sum_after(self, sum: i128, amount: i128, opens: Size) -> i128 {
  if opens <= @level { @overheads[@level] + amount } else { sum + @overheads[opens] + amount }
}
