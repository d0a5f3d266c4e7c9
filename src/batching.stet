// Starts a new group wherever one of its counts or totals would overflow.
part proofs/splitting

import ./entries { Mark, turns_in }
import ./grouping { Turn }
import ./promises { Job, group_end, group_start }
import ./rows { Row }
import ./tallies { Tally }

// The range that a count or a total has to stay in, for each group at `level`.
internal data Bound {
  level: Size,
  tally: Tally,
  low: i128,
  high: i128,
  // By level: what it adds to open and close a group there, and all inside it.
  overheads: List<Int>,
}

internal fn Bound.allows(self, sum: i128) -> Bool { @low <= sum <= @high }

// Returns the turns, with a new group opened for each record that its group has no room for.
// `bounds` has the innermost first, since a new inner group takes room in those around it.
internal fn split(turns: [Turn], details: [List<Row>], bounds: [Bound]) -> List<Turn> {
  // It only opens more groups. It never drops or moves a record, or merges two groups.
  claim result.size == turns.size
  claim every at, turn in result {
    turn.record == turns[at].record and turn.opens <= turns[at].opens
  }

  claim if (every bound in bounds { bound.level >= 1 }) {
    every at, turn in result { turn.opens >= min(turns[at].opens, 1) }
  }

  // A record joins a group only if all of the group's sums then stay in range.
  claim if is_innermost_first(bounds) {
    every at in 0..result.size {
      every bound in bounds { bound.holds_after(result[..at + 1], details) }
    }
  }

  var split_turns = List<Turn>(), sums = List.filled(bounds.size, i128(0))
  for turn in turns {
    invariant every index, bound in bounds { sums[index] == bound.open_sum(split_turns, details) }

    amounts = bounds.map(bound => bound.tally.of_rows(details[turn.record]))
    opens = level_to_open(bounds, sums, amounts, turn.opens)
    split_turns.push(Turn { record: turn.record, opens })
    sums = List.filled_by(
      bounds.size,
      index => bounds[index].sum_after(sums[index], amounts[index], opens),
    )
  }

  split_turns
}

// `by_keys` is the level that the record would open if every group had room.
fn level_to_open(bounds: [Bound], sums: [i128], amounts: [i128], by_keys: Size) -> Size {
  claim result <= by_keys
  claim if is_innermost_first(bounds) {
    every index, bound in bounds {
      result <= bound.level or bound.has_room(sums, amounts, index, result)
    }
  }

  // No group is closed while it has room.
  claim result == by_keys or any index, bound in bounds {
    bound.level == result
      and any inner in result + 1..=by_keys { not bound.has_room(sums, amounts, index, inner) }
  }

  var opens = by_keys
  for index, bound in bounds {
    if bound.level < opens
        and not bound.allows(bound.sum_after(sums[index], amounts[index], opens)) {
      opens = bound.level
    }
  }

  opens
}

// Returns the sum for the group that a record goes in. Trailers are counted as soon as their groups
// open, so there's always room to close them.
fn Bound.sum_after(self, sum: i128, amount: i128, opens: Size) -> i128 {
  if opens <= @level { @overheads[@level] + amount } else { sum + @overheads[opens] + amount }
}

internal spec fn is_innermost_first(bounds: [Bound]) -> Bool {
  every index, bound in bounds {
    every earlier in bounds[..index] { earlier.level >= bound.level }
  }
}

// Whether the last turn either starts a group at this bound's level, or leaves that group in range.
internal spec fn Bound.holds_after(self, turns: [Turn], details: [List<Row>]) -> Bool {
  last = turns.last() else return true
  last.opens <= @level or @low <= @open_sum(turns, details) <= @high
}

// The count or total of the group that's open after these turns, if it were closed now.
spec fn Bound.open_sum(self, turns: [Turn], details: [List<Row>]) -> Int {
  last = turns.last() else return 0
  amount = if last.record < details.size {
    details[last.record].sum(row => @tally.row_weight(row))
  } else {
    0
  }

  if last.opens <= @level { return @overhead(@level) + amount }
  @open_sum(turns[..turns.size - 1], details) + @overhead(last.opens) + amount
}

internal spec fn Bound.overhead(self, level: Int) -> Int { @overheads.get(level) else 0 }

spec fn Bound.has_room(self, sums: [i128], amounts: [i128], index: Int, opens: Int) -> Bool {
  @low <= (sums.get(index) else 0) + @overhead(opens) + (amounts.get(index) else 0) <= @high
}
