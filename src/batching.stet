// Starts a new group wherever one of its counts or totals would overflow.
part proofs/owing, proofs/splitting

import ./balancing { Draft, Drafter }
import ./drafting
import ./entries { Entry, Mark, marks_of, turns_in }
import ./grouping { Turn }
import ./promises { Job, group_end, group_start }
import ./rows { Row }
import ./schema { Balancer }
import ./tallies { Tally }

// The range that a count or a total has to stay in, for each group at `level`.
internal data Bound {
  level: Size,
  tally: Tally,
  low: i128,
  high: i128,
  // By level: what it adds to open and close a group there, and all inside it.
  overheads: List<Int>,
}

internal fn Bound.allows(self, sum: i128) -> Bool { @low <= sum <= @high }

// What fills the groups: each record's rows, and the balancing lines.
internal data Contents { details: [List<Row>], drafter: read Drafter }

// What the open groups have so far.
data Standing {
  sums: List<i128>,              // By bound. They leave out the lines that are pending.
  pending: List<List<Pending>>,  // By level. The file has none, since it's never split.
  turns: ProofOnly<[Turn]>,
}

// An open group's balancing line. `row` is what it would be if the group ended now.
data Pending { blank: Draft, sum: i128, row: Row? }

// Returns the turns, with a new group opened for each record that its group has no room for.
internal fn split(turns: [Turn], contents: Contents) -> List<Turn> {
  // It only opens more groups. It never drops or moves a record, or merges two groups.
  claim result.size == turns.size
  claim every at, turn in result {
    turn.record == turns[at].record and turn.opens <= turns[at].opens
  }

  claim if (every bound in contents.bounds() { bound.level >= 1 }) {
    every at, turn in result { turn.opens >= min(turns[at].opens, 1) }
  }

  // A record joins a group only if all of the group's sums then stay in range.
  claim every at in 0..result.size { contents.have_room(result[..at + 1]) }

  var split_turns = List<Turn>()
  var standing = Standing {
    sums: List.filled(contents.bounds().size, i128(0)),
    pending: List.filled(contents.drafter.schema.balancing.size, []),
    turns: proof_only([]),
  }

  for turn in turns {
    invariant standing.is_for(contents) and standing.turns == split_turns

    split_turns.push(standing.admit(turn, contents))
  }

  split_turns
}

internal fn Contents.bounds(self) -> [Bound] { @drafter.schema.bounds }

// Adds a record to as many of the open groups as have room for it. `by_keys` is the turn that it
// would have if they all did.
fn Standing.admit(edit self, by_keys: Turn, contents: Contents) -> Turn {
  proved require @is_for(contents)

  claim result.record == by_keys.record and result.opens <= by_keys.opens
  claim @is_for(contents) and @turns == old @turns + [result] and contents.have_room(@turns)

  // No group is closed while it has room.
  claim every inner in result.opens + 1..=by_keys.opens {
    not contents.have_room(old @turns + [Turn { record: by_keys.record, opens: inner }])
  }

  claim result.opens == by_keys.opens
    or any bound in contents.bounds() { bound.level <= result.opens }

  var turn = by_keys
  loop {
    // Each depth further in has been tried.
    invariant every inner in turn.opens + 1..=by_keys.opens {
      not contents.have_room(@turns + [Turn { record: by_keys.record, opens: inner }])
    }

    next = @after(turn, contents)
    if next.has_room(turn.opens, contents) {
      self = next
      return turn
    }

    turn.opens -= 1
  }
}

// Whether each group that's further out than `opens` would be in range if it ended now.
fn Standing.has_room(self, opens: Size, contents: Contents) -> Bool {
  proved require @is_for(contents), @turns.last() is some(last) and last.opens == opens

  claim result == contents.have_room(@turns)

  for index, bound in contents.bounds() {
    if bound.level >= opens { continue }
    proof pending_is_owed(self, contents, bound.tally, bound.level)
    if not bound.allows(@sums[index] + @to_balance(bound.tally, bound.level)) { return false }
  }

  true
}

// Returns what the pending lines add, from this level in.
fn Standing.to_balance(self, tally: Tally, level: Size) -> i128 {
  claim level <= @pending.size and result == weight_of_all(tally, @pending[level..])

  @pending[level..].sum(lines => lines.sum(line => line.adds_to(tally)))
}

fn Standing.after(self, turn: Turn, contents: Contents) -> Standing {
  proved require @is_for(contents)

  claim result.is_for(contents) and result.turns == @turns + [turn]

  Standing {
    sums: List.filled_by(@sums.size, index => @sum_after(index, turn, contents)),
    pending: List.filled_by(@pending.size, level => @pending_after(level, turn, contents)),
    turns: proof_only(@turns + [turn]),
  }
}

fn Standing.sum_after(self, index: Size, turn: Turn, contents: Contents) -> i128 {
  proved require @is_for(contents)

  claim result == contents.bounds()[index].settled_sum(@turns + [turn], contents)

  // The groups that this turn closes leave their balancing lines in those around them.
  bound = contents.bounds()[index]
  closed = @sums[index] + @to_balance(bound.tally, turn.opens)
  proof pending_is_owed(self, contents, bound.tally, turn.opens)
  bound.sum_after(closed, bound.tally.of_rows(contents.details[turn.record]), turn.opens)
}

fn Standing.pending_after(self, level: Size, turn: Turn, contents: Contents) -> List<Pending> {
  proved require @is_for(contents)

  claim are_pending(result, level, @turns + [turn], contents)

  lines = contents.drafter.schema.balancing[level]
  rows = contents.details[turn.record]
  if level >= turn.opens {
    return lines.map(line => Pending(line, contents.drafter.blank(line, turn.record), 0, rows))
  }

  open = @pending[level]
  List.filled_by(open.size, at => Pending(lines[at], open[at].blank, open[at].sum, rows))
}

// Returns the line once these rows have joined a group whose records added up to `before`.
fn Pending.new(line: Balancer, take blank: Draft, before: i128, rows: [Row]) -> Pending {
  claim result.blank == old blank
  claim result.sum == before + rows.sum(row => line.amount.tally.row_weight(row))
  claim result.row == result.blank.with_sum(line, result.sum)?.row

  sum = before + line.amount.tally.of_rows(rows)
  row = blank.with_sum(line, sum).map(draft => draft.row)
  Pending { blank, sum, row }
}

fn Pending.adds_to(self, tally: Tally) -> i128 {
  claim result == weight_of(tally, @row)

  if @row is some(row) { tally.of_row(row) } else { 0 }
}

// Returns the sum for the group that a record goes in. Trailers are counted as soon as their groups
// open, so there's always room to close them.
fn Bound.sum_after(self, sum: i128, amount: i128, opens: Size) -> i128 {
  if opens <= @level { @overheads[@level] + amount } else { sum + @overheads[opens] + amount }
}

internal spec fn Contents.have_room(self, turns: [Turn]) -> Bool {
  every bound in @drafter.schema.bounds { bound.holds_after(turns, self) }
}

// Whether the last turn either starts a group at this bound's level, or leaves that group in range,
// with the balancing lines that it would have if it were closed now.
internal spec fn Bound.holds_after(self, turns: [Turn], contents: Contents) -> Bool {
  last = turns.last() else return true
  last.opens <= @level
    or @low <= @settled_sum(turns, contents) + contents.owed(@tally, @level, turns) <= @high
}

spec fn Bound.settled_sum(self, turns: [Turn], contents: Contents) -> Int {
  @open_sum(turns, contents.details) + contents.settled(self, turns)
}

// The count or total of the group that's open after these turns, if it were closed now with no
// balancing lines.
spec fn Bound.open_sum(self, turns: [Turn], details: [List<Row>]) -> Int {
  last = turns.last() else return 0
  amount = if last.record < details.size {
    details[last.record].sum(row => @tally.row_weight(row))
  } else {
    0
  }

  if last.opens <= @level { return @overhead(@level) + amount }
  @open_sum(turns[..turns.size - 1], details) + @overhead(last.opens) + amount
}

internal spec fn Bound.overhead(self, level: Int) -> Int { @overheads.get(level) else 0 }
