// The balancing lines that `split` leaves room for are the ones that are written.
part of batching

// The first record of the group that's open at `level` after these turns.
spec fn first_after(turns: [Turn], level: Int) -> Size? {
  last = try turns.last()
  if last.opens <= level { last.record } else { first_after(turns[..turns.size - 1], level) }
}

// Measures what the records add up to for this line. No header or trailer adds to that.
spec fn amount_meter(line: Balancer, level: Size) -> Meter {
  Meter { level, tally: line.amount.tally, overheads: [] }
}

// What the line would be, if its group ended after these turns.
spec fn Contents.row_after(self, line: Balancer, level: Size, turns: [Turn]) -> Row? {
  first = try first_after(turns, level)
  balancing.row_for(@drafter, line, first, amount_meter(line, level).open_sum(turns, @details))
}

spec fn weight_of(tally: Tally, row: Row?) -> Int {
  if row is some(it) { tally.row_weight(it) } else { 0 }
}

// What each of those lines would add, for the group at one level.
spec fn Contents.owed_at(self, tally: Tally, level: Int, turns: [Turn]) -> [Int] {
  if not 0 <= level < @drafter.schema.balancing.size { return [] }
  @drafter.schema.balancing[level].map(line => weight_of(tally, @row_after(line, level, turns)))
}

// What they'd all add, from this level in.
spec fn Contents.owed(self, tally: Tally, level: Int, turns: [Turn]) -> Int {
  decreases @drafter.schema.balancing.size - level

  if level >= @drafter.schema.balancing.size { return 0 }
  @owed_at(tally, level, turns).sum() + @owed(tally, level + 1, turns)
}

// What the meter's open group has from the balancing lines of the groups that have closed in it.
spec fn Contents.settled(self, meter: Meter, turns: [Turn]) -> Int {
  last = turns.last() else return 0
  if last.opens <= meter.level { return 0 }
  before = turns[..turns.size - 1]
  @settled(meter, before) + @owed(meter.tally, last.opens, before)
}

spec fn Standing.is_for(self, contents: Contents) -> Bool {
  schema = contents.drafter.schema
  @sums.size == schema.bounds.all.size
    and (every index, sum in @sums {
      sum == schema.bounds.all[index].meter.whole_sum(@turns, contents)
    })
    and @pending.size == schema.balancing.size
    and every level, lines in @pending { are_pending(lines, level, @turns, contents) }
}

spec fn are_pending(
  all: [Frozen<Pending>],
  level: Size,
  turns: [Turn],
  contents: Contents,
) -> Bool {
  lines = contents.drafter.schema.balancing.get(level) else return false
  if first_after(turns, level) is none { return all.is_empty() }
  all.size == lines.size
    and every at, pending in all { is_pending(pending, lines[at], level, turns, contents) }
}

spec fn is_pending(
  pending: Frozen<Pending>,
  line: Balancer,
  level: Size,
  turns: [Turn],
  contents: Contents,
) -> Bool {
  first = first_after(turns, level) else return false
  pending.value.is_for(line, first, contents.drafter)
    and pending.sum == amount_meter(line, level).open_sum(turns, contents.details)
}

// Whether these are the lines of the group that a turn's record goes in, without that record.
spec fn all_await(
  all: [Frozen<Pending>],
  level: Size,
  earlier: [Turn],
  turn: Turn,
  contents: Contents,
) -> Bool {
  if level < turn.opens { return are_pending(all, level, earlier, contents) }
  lines = contents.drafter.schema.balancing.get(level) else return false
  all.size == lines.size and every at, pending in all {
    pending.value.is_for(lines[at], turn.record, contents.drafter) and pending.sum == 0
  }
}

// Whether it's the line for its sum, in the group that has this first record.
spec fn Pending.is_for(self, line: Balancer, first: Size, drafter: Drafter) -> Bool {
  balancing.known_blank(drafter, line, first) == some(@blank)
    and @row == balancing.row_for(drafter, line, first, @sum)
    and @has_layout(@blank.row.layout)
}

spec fn Pending.has_layout(self, layout: Size) -> Bool {
  if @row is some(row) { row.layout == layout } else { true }
}

spec fn weight_of_all(tally: Tally, pending: [Frozen<Pending>]) -> Int {
  pending.sum(line => weight_of(tally, line.row))
}

proof fn pending_is_owed(
  pending: [Frozen<Pending>],
  level: Size,
  turns: [Turn],
  contents: Contents,
  tally: Tally,
) {
  require are_pending(pending, level, turns, contents)

  claim weight_of_all(tally, pending) == contents.owed_at(tally, level, turns).sum()
}

// Whether the list has each bound that can take in this layout, and has none twice.
spec fn are_takers(indexes: [Size], layout: Size, bounds: [Bound]) -> Bool {
  indexes.all_distinct(index => index) and every index, bound in bounds {
    not bound.meter.tally.takes_in(layout) or indexes.has(index)
  }
}

// How much the meter's sum moves when one line at this level does.
spec fn Meter.change_by(self, level: Int, was: Pending, now: Pending) -> Int {
  if @level <= level { weight_of(@tally, now.row) - weight_of(@tally, was.row) } else { 0 }
}

// The same, for all the lines at this level.
spec fn Meter.change_by_all(
  self,
  level: Int,
  was: [Frozen<Pending>],
  now: [Frozen<Pending>],
) -> Int {
  if @level <= level { weight_of_all(@tally, now) - weight_of_all(@tally, was) } else { 0 }
}

// How much a turn moves it through all the lines at one level. Those of a group that closes stay
// in.
spec fn Contents.change_at(self, level: Int, meter: Meter, turns: [Turn], turn: Turn) -> Int {
  if level < meter.level { return 0 }
  replaced = if level < turn.opens { @owed_at(meter.tally, level, turns).sum() } else { 0 }
  @owed_at(meter.tally, level, turns + [turn]).sum() - replaced
}

// A level's lines were `open` before the turn. Its record went in the `joined` ones, which are
// `now`.
proof fn change_is_as_owed(
  open: [Frozen<Pending>],
  joined: [Frozen<Pending>],
  now: [Frozen<Pending>],
  level: Size,
  earlier: [Turn],
  turn: Turn,
  contents: Contents,
) {
  require are_pending(open, level, earlier, contents),
    are_pending(now, level, earlier + [turn], contents)
  require if level < turn.opens {
    joined == open
  } else {
    every line in joined { line.row is none }
  }

  claim every bound in contents.bounds() {
    bound.meter.change_by_all(level, joined, now)
      == contents.change_at(level, bound.meter, earlier, turn)
  } by {
    pending_is_owed(open, level, earlier, contents, bound.meter.tally)

    // The lines add just what's owed, both before the turn and after it.
    pending_is_owed(now, level, earlier + [turn], contents, bound.meter.tally)
  }
}

// How much a turn moves a meter's sum through the lines from this level in.
spec fn Contents.change_from(self, level: Int, meter: Meter, turns: [Turn], turn: Turn) -> Int {
  first = max(level, meter.level)
  replaced =
    @owed(meter.tally, min(first, turn.opens), turns) - @owed(meter.tally, turn.opens, turns)
  @owed(meter.tally, first, turns + [turn]) - replaced
}

// What the slot adds as a balancing line, after these turns.
internal spec fn Contents.owed_by(self, tally: Tally, slot: Slot, turns: [Turn]) -> Int {
  :balancing(level, _, index) = slot else return 0
  @owed_at(tally, level, turns).get(index) else 0
}

// What the balancing lines since the last record add, up to and including this slot.
spec fn Contents.paid(self, tally: Tally, slot: Slot, turns: [Turn]) -> Int {
  match slot {
    :closing(level, _) => @owed(tally, level, turns)
    :balancing(level, _, index) => {
      owed = @owed_at(tally, level, turns)
      @owed(tally, level + 1, turns) + owed[..min(index + 1, owed.size)].sum()
    }
    :opening(_, _) | :detail(_, _) => 0
  }
}

internal spec fn Contents.are_for(self, job: Job) -> Bool {
  @drafter.schema.balancing.size == job.record_level() + 1
    and every level, lines in @drafter.schema.balancing {
      lines.size == promises.balancing_at(job.file, level).size
    }
}

// Whether the weights in the meter's groups are the plain ones, and what the balancing lines add.
internal spec fn Contents.add_to(
  self,
  meter: Meter,
  slots: [Slot],
  plain: [Int],
  weights: [Int],
) -> Bool {
  weights.size == slots.size and plain.size == slots.size and every at, slot in slots {
    not slot.is_inside(meter.level)
      or weights[at] == plain[at] + @owed_by(meter.tally, slot, turns_in(slots[..at + 1]))
  }
}

proof fn next_is_paid(
  job: Job,
  contents: Contents,
  meter: Meter,
  slot: Slot,
  next: Slot,
  turns: [Turn],
) {
  require contents.are_for(job), job.exists(slot), job.exists(next), job.may_follow(slot, next)
  require meter.level >= 1, next.is_inside(meter.level), not next.opens(meter.level)

  spec later = turns_after(turns, slot, next)

  claim contents.settled(meter, later) + contents.paid(meter.tally, next, later)
    == contents.settled(meter, turns)
      + contents.paid(meter.tally, slot, turns)
      + contents.owed_by(meter.tally, next, later)
}

proof fn lines_are_in_step(
  job: Job,
  contents: Contents,
  costs: Costs,
  slots: [Slot],
  plain: [Int],
  weights: [Int],
  at: Int,
) {
  require job.begins_outline(slots), costs.are_for(job, slots, plain), contents.are_for(job)
  require contents.add_to(costs.meter, slots, plain, weights)
  require 0 <= at < slots.size, slots[at].is_inside(costs.meter.level)
  decreases at

  spec start = group_start(slots, costs.meter.level, at)
  spec turns = turns_in(slots[..at + 1])

  claim weights[start..at + 1].sum()
    == plain[start..at + 1].sum()
      + contents.settled(costs.meter, turns)
      + contents.paid(costs.meter.tally, slots[at], turns)

  entries.slots_follow(job, slots, at)
  if slots[at].opens(costs.meter.level) {
    sums_are_in_step(job, costs, slots, plain, at)
  } else {
    entries.slots_follow(job, slots, at - 1)
    lines_are_in_step(job, contents, costs, slots, plain, weights, at - 1)
    next_is_paid(job, contents, costs.meter, slots[at - 1], slots[at], turns_in(slots[..at]))
  }
}

// The slots and the turns agree on each open group's first record.
proof fn firsts_are_in_step(job: Job, slots: [Slot], level: Int) {
  require job.begins_outline(slots), level >= 1
  decreases slots.size

  claim if slots.last() is some(:opening(opened, some(record))) {
    turns_in(slots).last() is some(turn) and turn.record == record and turn.opens <= opened
  }

  claim if slots.last() is some(last) and level < last.depth_after(job) {
    promises.first_record(slots, level) == first_after(turns_in(slots), level)
  }

  if slots.size > 0 { firsts_are_in_step(job, slots[..slots.size - 1], level) }
}

proof fn line_has_its_first(job: Job, slots: [Slot], at: Int) {
  require job.begins_outline(slots), 0 <= at < slots.size
  decreases slots.size

  claim if slots[at] is :balancing(level, first, _) and level >= 1 {
    first == first_after(turns_in(slots[..at + 1]), level)
  }

  if at + 1 < slots.size {
    line_has_its_first(job, slots[..slots.size - 1], at)
  } else if slots[at] is :balancing(level, _, _) and level >= 1 {
    firsts_are_in_step(job, slots, level)
  }
}

// No record comes between a balancing line and the end of its group.
proof fn group_has_no_more(job: Job, slots: [Slot], level: Int, at: Int) {
  require job.begins_outline(slots), 0 <= at < slots.size
  require slots[at].closes(level) or slots[at] is :balancing(its, _, _) and its == level
  decreases slots.size - at

  claim every later in at..group_end(slots, level, at) { slots[later] is not :detail(_, _) }

  if at + 1 < slots.size and not slots[at].closes(level) {
    group_has_no_more(job, slots, level, at + 1)
  }
}

// Whether the entries are an outline of these contents.
internal spec fn Contents.fill(self, nested: [Entry]) -> Bool {
  job = @drafter.job
  balancing.has_balanced(@drafter, nested)
    and @details.size == job.records.size
    and (every record, rows in @details { rows.size == job.line_count(record) })
    and every entry in nested {
      entry.slot is not :detail(_, _) or entry.has_row_from(@details)
    }
}

proof fn sum_is_in_step(contents: Contents, nested: [Entry], at: Int, line: Balancer, level: Size) {
  require contents.fill(nested), 0 <= at < nested.size, level >= 1
  require identical(balancing.line_at(contents.drafter, nested[at].slot), some(line)),
    contents.drafter.job.level_at(nested[at].slot) == level

  spec slots = slots_of(nested)

  claim balancing.sum_at(contents.drafter, nested, at)
    == amount_meter(line, level).open_sum(turns_in(slots[..at + 1]), contents.details)

  job = contents.drafter.job
  tally = line.amount.tally
  weights = tally.weights(nested)
  costs = Costs {
    meter: amount_meter(line, level),
    openings: [],
    closings: [],
    details: contents.details,
  }

  prove every entry in nested { tally.weight(entry) == costs.of(entry.slot) } by {
    if entry.slot is not :detail(_, _) {
      balancing.balancing_adds_nothing(contents.drafter, slots[at], line, entry)
    }
  }

  sums_are_in_step(job, costs, slots, weights, at)
  group_has_no_more(job, slots, level, at)
  start = group_start(slots, level, at)
  end = group_end(slots, level, at)
  prove weights[start..at + 1].sum()
    == costs.meter.open_sum(turns_in(slots[..at + 1]), contents.details)
  prove weights[at + 1..end].sum() == 0
}

// A group's balancing line adds just what was owed for it.
internal proof fn line_is_owed(contents: Contents, tally: Tally, nested: [Entry], at: Int) {
  require contents.fill(nested), 0 <= at < nested.size
  require nested[at].slot is :balancing(_, _, _), nested[at].slot.is_inside(1)

  spec slots = slots_of(nested)

  claim tally.weight(nested[at]) == contents.owed_by(tally, slots[at], turns_in(slots[..at + 1]))

  line_has_its_first(contents.drafter.job, slots, at)
  if slots[at] is :balancing(level, _, _)
      and balancing.line_at(contents.drafter, slots[at]) is some(line) {
    sum_is_in_step(contents, nested, at, line, level)
  }
}
