// Starts a new group wherever one of its counts or totals would overflow.
part proofs/owing, proofs/splitting

import ./balancing { Draft }
import ./drafting { Drafter }
import ./entries { Entry, Slot, slots_of, turns_in }
import ./grouping { Turn }
import ./promises { Job, group_end, group_start }
import ./rows { Row }
import ./schema { Balancer }
import ./tallies { Tally }

// Measures a count or a total for each group at `level`.
internal data Meter {
  level: Size,
  tally: Tally,
  // By level: what it adds to open and close a group there, and all inside it.
  overheads: List<Int>,
}

// The range that a meter's sum has to stay in.
internal data Bound { meter: Meter, low: i128, high: i128 }

internal fn Bound.allows(self, sum: i128) -> Bool { @low <= sum <= @high }

// All that can start a new group.
internal type Bounds {
  pub readonly all: List<Bound>,
  takers: List<List<Size>>,  // By layout: the indexes of the bounds that can take in its lines.
}
  claim every layout, indexes in @takers { are_takers(indexes, layout, @all) }

internal fn Bounds.new(take all: List<Bound>, layout_count: Size) -> Bounds {
  claim identical(result.all, old all)

  indexes = List.filled_by(all.size, index => Size(index))
  takers = List.filled_by(
    layout_count,
    layout => indexes.filter(index => all[index].meter.tally.takes_in(layout)),
  )

  Bounds { all, takers }
}

// What fills the groups: each record's rows, and the balancing lines.
internal data Contents { details: [List<Row>], drafter: read Drafter }

// What the open groups have so far. Each try at a record makes a new one, which shares the lines
// that the record leaves alone.
data Standing {
  sums: List<i128>,  // By bound. They include the pending lines, as if the groups ended now.
  pending: List<List<Frozen<Pending>>>,  // By level. The file has none, since it's never split.
  turns: ProofOnly<[Turn]>,
}

// An open group's balancing line. `row` is what it would be if the group ended now.
data Pending { blank: Draft, sum: i128, row: Row? }

// Returns the turns, with a new group opened for each record that its group has no room for.
internal fn split(turns: [Turn], contents: Contents) -> List<Turn> {
  // It only opens more groups. It never drops or moves a record, or merges two groups.
  claim result.size == turns.size
  claim every at, turn in result {
    turn.record == turns[at].record and turn.opens <= turns[at].opens
  }

  claim if (every bound in contents.bounds() { bound.meter.level >= 1 }) {
    every at, turn in result { turn.opens >= min(turns[at].opens, 1) }
  }

  // A record joins a group only if all of the group's sums then stay in range.
  claim every at in 0..result.size { contents.have_room(result[..at + 1]) }

  var split_turns = List<Turn>()
  var standing = Standing {
    sums: List.filled(contents.bounds().size, i128(0)),
    pending: List.filled(contents.drafter.schema.balancing.size, []),
    turns: proof_only([]),
  }

  for turn in turns {
    invariant standing.is_for(contents) and standing.turns == split_turns

    split_turns.push(standing.admit(turn, contents))
  }

  split_turns
}

internal fn Contents.bounds(self) -> [Bound] { @drafter.schema.bounds.all }

// Adds a record to as many of the open groups as have room for it. `by_keys` is the turn that it
// would have if they all did.
fn Standing.admit(edit self, by_keys: Turn, contents: Contents) -> Turn {
  proved require @is_for(contents)

  claim result.record == by_keys.record and result.opens <= by_keys.opens
  claim @is_for(contents) and @turns == old @turns + [result] and contents.have_room(@turns)

  // No group is closed while it has room.
  claim every inner in result.opens + 1..=by_keys.opens {
    not contents.have_room(old @turns + [Turn { record: by_keys.record, opens: inner }])
  }

  claim result.opens == by_keys.opens
    or any bound in contents.bounds() { bound.meter.level <= result.opens }

  var turn = by_keys
  loop {
    // Each depth further in has been tried.
    invariant every inner in turn.opens + 1..=by_keys.opens {
      not contents.have_room(@turns + [Turn { record: by_keys.record, opens: inner }])
    }

    next = @after(turn, contents)
    if next.has_room(turn.opens, contents) {
      self = next
      return turn
    }

    turn.opens -= 1
  }
}

// Whether each group that's further out than `opens` would be in range if it ended now.
fn Standing.has_room(self, opens: Size, contents: Contents) -> Bool {
  proved require @is_for(contents), @turns.last() is some(last) and last.opens == opens

  claim result == contents.have_room(@turns)

  for index, bound in contents.bounds() {
    if bound.meter.level < opens and not bound.allows(@sums[index]) { return false }
  }

  true
}

fn Standing.after(self, turn: Turn, contents: Contents) -> Standing {
  proved require @is_for(contents)

  claim result.is_for(contents) and result.turns == @turns + [turn]

  // The groups that this turn closes leave their balancing lines in the sums of those around them.
  bounds = contents.bounds()
  rows = contents.details[turn.record]
  var sums = List.filled_by(
    @sums.size,
    index => bounds[index].meter.sum_after(@sums[index], rows, turn.opens),
  )
  var pending = List<List<Frozen<Pending>>>()
  for level in 0..@pending.size {
    invariant sums.size == bounds.size and every index, bound in bounds {
      sums[index] + contents.change_from(level, bound.meter, @turns, turn)
        == bound.meter.whole_sum(@turns + [turn], contents)
    }

    invariant pending.size == level
      and every done, lines in pending { are_pending(lines, done, @turns + [turn], contents) }

    var lines = @lines_to_join(level, turn, contents)
    spec joined = lines
    add_to_lines(turn, level, contents, edit lines, edit sums, @turns)
    proof change_is_as_owed(@pending[level], joined, lines, level, @turns, turn, contents)
    pending.push(lines)
  }

  Standing { sums, pending, turns: proof_only(@turns + [turn]) }
}

// Returns the lines of the group at `level` that a record is about to go in. They're blank if it
// opens that group.
fn Standing.lines_to_join(
  self,
  level: Size,
  turn: Turn,
  contents: Contents,
) -> List<Frozen<Pending>> {
  proved require @is_for(contents)

  claim all_await(result, level, @turns, turn, contents)
  claim if level < turn.opens {
    result == @pending[level]
  } else {
    every line in result { line.row is none }
  }

  if level < turn.opens { return @pending[level] }
  contents.drafter.schema.balancing[level].map(
    line => Frozen.of(Pending(line, balancing.draft_blank(contents.drafter, line, turn.record), 0))
  )
}

// Adds a record to the amounts of one level's lines, and moves the sums by as much as those change.
// Adding them all up afresh for each bound would take time by the square of their number.
fn add_to_lines(
  turn: Turn,
  level: Size,
  contents: Contents,
  edit pending: [Frozen<Pending>],
  edit sums: [i128],
  earlier: ProofOnly<[Turn]>,
) {
  proved require sums.size == contents.bounds().size,
    all_await(pending, level, earlier, turn, contents)

  claim are_pending(pending, level, earlier + [turn], contents)
  claim every index, bound in contents.bounds() {
    sums[index] == (old sums)[index] + bound.meter.change_by_all(level, old pending, pending)
  }

  lines = contents.drafter.schema.balancing[level]
  for at in 0..pending.size {
    invariant pending[at..] == (old pending)[at..]
    invariant every done in 0..at {
      is_pending(pending[done], lines[done], level, earlier + [turn], contents)
    }

    invariant every index, bound in contents.bounds() {
      sums[index] == (old sums)[index] + bound.meter.change_by_all(level, old pending, pending)
    }

    added = lines[at].amount.tally.of_rows(contents.details[turn.record])
    if added == 0 { continue }
    next = Pending(lines[at], pending[at].blank, pending[at].sum + added)
    contents.drafter.schema.bounds.move_sums(level, pending[at].value, next, edit sums)
    pending[at] = Frozen.of(next)
  }
}

// Changes the sums that take in a line at this level, as it goes from `was` to `now`.
fn Bounds.move_sums(self, level: Size, was: Pending, now: Pending, edit sums: [i128]) {
  proved require sums.size == @all.size,
    was.has_layout(now.blank.row.layout),
    now.has_layout(now.blank.row.layout)

  claim every index, bound in @all {
    sums[index] == (old sums)[index] + bound.meter.change_by(level, was, now)
  }

  takers = @takers[now.blank.row.layout]
  for at, index in takers {
    invariant every each, bound in @all {
      sums[each]
        == (old sums)[each]
          + if takers[..at].has(each) { bound.meter.change_by(level, was, now) } else { 0 }
    }

    bound = @all[index]
    if bound.meter.level <= level {
      sums[index] += now.adds_to(bound.meter.tally) - was.adds_to(bound.meter.tally)
    }
  }
}

// Returns the line of a group whose records add up to `sum`.
fn Pending.new(line: Balancer, take blank: Draft, sum: i128) -> Pending {
  claim result.blank == old blank and result.sum == sum
  claim result.row == result.blank.with_sum(line, sum)?.row

  row = blank.with_sum(line, sum).map(draft => draft.row)
  Pending { blank, sum, row }
}

fn Pending.adds_to(self, tally: Tally) -> i128 {
  claim result == weight_of(tally, @row)

  if @row is some(row) { tally.of_row(row) } else { 0 }
}

// Returns the sum for the group that a record goes in. Trailers are counted as soon as their groups
// open, so there's always room to close them.
fn Meter.sum_after(self, sum: i128, rows: [Row], opens: Size) -> i128 {
  amount = @tally.of_rows(rows)
  if opens <= @level { @overheads[@level] + amount } else { sum + @overheads[opens] + amount }
}

internal spec fn Contents.have_room(self, turns: [Turn]) -> Bool {
  every bound in @drafter.schema.bounds.all { bound.holds_after(turns, self) }
}

// Whether the last turn either starts a group at this bound's level, or leaves that group in range,
// with the balancing lines that it would have if it were closed now.
internal spec fn Bound.holds_after(self, turns: [Turn], contents: Contents) -> Bool {
  last = turns.last() else return true
  last.opens <= @meter.level or @low <= @meter.whole_sum(turns, contents) <= @high
}

spec fn Meter.whole_sum(self, turns: [Turn], contents: Contents) -> Int {
  @settled_sum(turns, contents) + contents.owed(@tally, @level, turns)
}

spec fn Meter.settled_sum(self, turns: [Turn], contents: Contents) -> Int {
  @open_sum(turns, contents.details) + contents.settled(self, turns)
}

// The count or total of the group that's open after these turns, if it were closed now with no
// balancing lines.
spec fn Meter.open_sum(self, turns: [Turn], details: [List<Row>]) -> Int {
  last = turns.last() else return 0
  amount = if last.record < details.size {
    details[last.record].sum(row => @tally.row_weight(row))
  } else {
    0
  }

  if last.opens <= @level { return @overhead(@level) + amount }
  @open_sum(turns[..turns.size - 1], details) + @overhead(last.opens) + amount
}

internal spec fn Meter.overhead(self, level: Int) -> Int { @overheads.get(level) else 0 }
