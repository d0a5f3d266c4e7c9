// Starts a new group wherever one of its counts or totals would overflow.
part proofs/splitting

import ./balancing { Draft, Drafter }
import ./entries { Mark, turns_in }
import ./grouping { Turn }
import ./promises { Job, group_end, group_start }
import ./rows { Row }
import ./schema { Balancer }
import ./tallies { Tally }

// The range that a count or a total has to stay in, for each group at `level`.
internal data Bound {
  level: Size,
  tally: Tally,
  low: i128,
  high: i128,
  // By level: what it adds to open and close a group there, and all inside it.
  overheads: List<Int>,
}

internal fn Bound.allows(self, sum: i128) -> Bool { @low <= sum <= @high }

// What the open groups have so far.
data Standing {
  sums: List<i128>,              // By bound. They leave out the lines that are pending.
  pending: List<List<Pending>>,  // By level. The file has none, since it's never split.
}

// An open group's balancing line. `row` is what it would be if the group ended now.
data Pending { blank: Draft, sum: i128, row: Row? }

// Returns the turns, with a new group opened for each record that its group has no room for.
internal fn split(turns: [Turn], details: [List<Row>], drafter: Drafter) -> List<Turn> {
  spec bounds = drafter.schema.bounds

  // It only opens more groups. It never drops or moves a record, or merges two groups.
  claim result.size == turns.size
  claim every at, turn in result {
    turn.record == turns[at].record and turn.opens <= turns[at].opens
  }

  claim if (every bound in bounds { bound.level >= 1 }) {
    every at, turn in result { turn.opens >= min(turns[at].opens, 1) }
  }

  // A record joins a group only if all of the group's sums then stay in range.
  claim every at in 0..result.size {
    every bound in bounds { bound.holds_after(result[..at + 1], details) }
  }

  var split_turns = List<Turn>()
  var standing = Standing {
    sums: List.filled(drafter.schema.bounds.size, i128(0)),
    pending: List.filled(drafter.schema.balancing.size, []),
  }

  for turn in turns {
    split_turns.push(standing.admit(turn, details[turn.record], drafter))
  }

  split_turns
}

// Adds a record to as many of the open groups as have room for it. `by_keys` is the turn that it
// would have if they all did.
fn Standing.admit(edit self, by_keys: Turn, rows: [Row], drafter: Drafter) -> Turn {
  var turn = by_keys
  loop {
    next = @after(turn, rows, drafter)
    if next.has_room(drafter.schema.bounds, turn.opens) {
      self = next
      return turn
    }

    turn.opens -= 1
  }
}

// Whether each group that's further out than `opens` would be in range if it ended now.
fn Standing.has_room(self, bounds: [Bound], opens: Size) -> Bool {
  for index, bound in bounds {
    if bound.level >= opens { continue }
    if not bound.allows(@sums[index] + @to_balance(bound.tally, bound.level)) { return false }
  }

  true
}

// Returns what the pending lines add, from this level in.
fn Standing.to_balance(self, tally: Tally, level: Size) -> i128 {
  var sum: i128 = 0
  for lines in @pending[level..] {
    for line in lines {
      if line.row is some(row) { sum += tally.of_row(row) }
    }
  }

  sum
}

fn Standing.after(self, turn: Turn, rows: [Row], drafter: Drafter) -> Standing {
  bounds = drafter.schema.bounds
  sums = List.filled_by(bounds.size, index => {
    // The groups that this turn closes leave their balancing lines in those around them.
    bound = bounds[index]
    closed = @sums[index] + @to_balance(bound.tally, turn.opens)
    bound.sum_after(closed, bound.tally.of_rows(rows), turn.opens)
  })

  pending = List.filled_by(@pending.size, level => {
    lines = drafter.schema.balancing[level]
    if level >= turn.opens {
      lines.map(line => Pending(line, drafter.blank(line, turn.record), 0, rows))
    } else {
      open = @pending[level]
      List.filled_by(open.size, at => Pending(lines[at], open[at].blank, open[at].sum, rows))
    }
  })

  Standing { sums, pending }
}

// Returns the line once these rows have joined a group whose records added up to `before`.
fn Pending.new(line: Balancer, take blank: Draft, before: i128, rows: [Row]) -> Pending {
  sum = before + line.amount.tally.of_rows(rows)
  row = blank.with_sum(line, sum).map(draft => draft.row)
  Pending { blank, sum, row }
}

// Returns the sum for the group that a record goes in. Trailers are counted as soon as their groups
// open, so there's always room to close them.
fn Bound.sum_after(self, sum: i128, amount: i128, opens: Size) -> i128 {
  if opens <= @level { @overheads[@level] + amount } else { sum + @overheads[opens] + amount }
}

// Whether the last turn either starts a group at this bound's level, or leaves that group in range.
internal spec fn Bound.holds_after(self, turns: [Turn], details: [List<Row>]) -> Bool {
  last = turns.last() else return true
  last.opens <= @level or @low <= @open_sum(turns, details) <= @high
}

// The count or total of the group that's open after these turns, if it were closed now.
spec fn Bound.open_sum(self, turns: [Turn], details: [List<Row>]) -> Int {
  last = turns.last() else return 0
  amount = if last.record < details.size {
    details[last.record].sum(row => @tally.row_weight(row))
  } else {
    0
  }

  if last.opens <= @level { return @overhead(@level) + amount }
  @open_sum(turns[..turns.size - 1], details) + @overhead(last.opens) + amount
}

internal spec fn Bound.overhead(self, level: Int) -> Int { @overheads.get(level) else 0 }
