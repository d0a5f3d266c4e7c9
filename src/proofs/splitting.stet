// The running sums that `split` keeps are the sums of the finished groups.
part of batching

// What each part of an outline adds to one meter's sum, apart from its balancing lines. The edges
// go by level.
internal spec data Costs { meter: Meter, openings: [Int], closings: [Int], details: [List<Row>] }

internal spec fn Costs.of(self, slot: Slot) -> Int {
  match slot {
    :opening(level, _) => @openings.get(level) else 0
    :closing(level, _) => @closings.get(level) else 0
    :balancing(_, _, _) => 0
    :detail(record, line) => @of_lines(record, line) - @of_lines(record, line + 1)
  }
}

// What a record's lines add, from this one on.
internal spec fn Costs.of_lines(self, record: Int, line: Int) -> Int {
  rows = @details.get(record) else return 0
  if 0 <= line <= rows.size { rows[line..].sum(row => @meter.tally.row_weight(row)) } else { 0 }
}

// What it adds to close the open groups, from the meter's level in.
spec fn Costs.to_close(self, depth: Int) -> Int {
  decreases depth

  if depth <= @meter.level { 0 } else { @to_close(depth - 1) + (@closings.get(depth - 1) else 0) }
}

// What the meter's group would still get after this slot, if it took no more records.
spec fn Costs.to_come(self, job: Job, slot: Slot) -> Int {
  @to_close(slot.depth_after(job)) + match slot {
    :opening(level, some(record)) => @meter.overhead(level + 1) + @of_lines(record, 0)
    :detail(record, line) => @of_lines(record, line + 1)
    :opening(_, none) | :closing(_, _) | :balancing(_, _, _) => 0
  }
}

internal spec fn Costs.are_for(self, job: Job, slots: [Slot], weights: [Int]) -> Bool {
  1 <= @meter.level < job.record_level()
    and @meter.overhead(job.record_level() + 1) == 0
    and (every level in 0..job.record_level() + 1 {
      @meter.overhead(level)
        == @meter.overhead(level + 1)
          + (@openings.get(level) else 0)
          + (@closings.get(level) else 0)
    })
    and @details.size == job.records.size
    and (every record, rows in @details { rows.size == job.line_count(record) })
    and weights.size == slots.size
    and every at, slot in slots { weights[at] == @of(slot) }
}

// Whether `sum` and `records` are what the meter's group has up to `slot`, after these turns.
spec fn Costs.are_in_step(
  self,
  job: Job,
  slot: Slot,
  turns: [Turn],
  sum: Int,
  records: Int,
) -> Bool {
  turn = turns.last() else return not slot.is_inside(1)
  is_opening_record = slot is :opening(level, _) and level < job.record_level()
  (if slot is :opening(level, some(record)) {
    turn.record == record and turn.opens <= level
  } else {
    true
  })
    and (not slot.is_inside(@meter.level)
      or sum + @to_come(job, slot) == @meter.open_sum(turns, @details)
        and (turn.opens > @meter.level or records == Int(not is_opening_record)))
}

proof fn sums_are_in_step(job: Job, costs: Costs, slots: [Slot], weights: [Int], at: Int) {
  require job.begins_outline(slots), costs.are_for(job, slots, weights), 0 <= at < slots.size
  decreases at

  spec start = group_start(slots, costs.meter.level, at)

  claim costs.are_in_step(
    job,
    slots[at],
    turns_in(slots[..at + 1]),
    weights[start..at + 1].sum(),
    job.records_in(slots[start..at + 1]),
  )

  entries.slots_follow(job, slots, at)
  if at > 0 {
    entries.slots_follow(job, slots, at - 1)
    sums_are_in_step(job, costs, slots, weights, at - 1)
    earlier = group_start(slots, costs.meter.level, at - 1)
    next_is_in_step(
      job,
      costs,
      slots,
      weights,
      slots[at - 1],
      slots[at],
      turns_in(slots[..at]),
      weights[earlier..at].sum(),
      job.records_in(slots[earlier..at]),
    )
  }
}

spec fn turns_after(turns: [Turn], slot: Slot, next: Slot) -> [Turn] {
  if next is :opening(level, some(record)) and slot is not :opening(_, some(_)) {
    turns + [Turn { record, opens: level }]
  } else {
    turns
  }
}

proof fn next_is_in_step(
  job: Job,
  costs: Costs,
  slots: [Slot],
  weights: [Int],
  slot: Slot,
  next: Slot,
  turns: [Turn],
  sum: Int,
  records: Int,
) {
  require costs.are_for(job, slots, weights),
    job.exists(slot),
    job.exists(next),
    job.may_follow(slot, next)
  require costs.are_in_step(job, slot, turns, sum, records)

  spec is_new = next.opens(costs.meter.level)

  claim costs.are_in_step(
    job,
    next,
    turns_after(turns, slot, next),
    costs.of(next) + if is_new { 0 } else { sum },
    Int(next.opens(job.record_level())) + if is_new { 0 } else { records },
  )
}

// Whether each group that has more than one record is in the bound's range.
internal spec fn Bound.holds_in(self, job: Job, slots: [Slot], weights: [Int]) -> Bool {
  weights.size == slots.size and every at, slot in slots {
    not slot.is_inside(@meter.level)
      or not job.can_split(slots, @meter.level, at)
      or @low
        <= weights[group_start(slots, @meter.level, at)..group_end(slots, @meter.level, at)].sum()
        <= @high
  }
}

internal proof fn groups_are_in_range(
  job: Job,
  contents: Contents,
  bound: Bound,
  costs: Costs,
  slots: [Slot],
  plain: [Int],
  weights: [Int],
) {
  require job.is_outline(slots), costs.are_for(job, slots, plain), costs.details == contents.details
  require identical(costs.meter, bound.meter)
  require contents.are_for(job), contents.add_to(bound.meter, slots, plain, weights)
  require every at in 0..turns_in(slots).size {
    bound.holds_after(turns_in(slots)[..at + 1], contents)
  }

  claim bound.holds_in(job, slots, weights)

  prove every at, slot in slots {
    if slot.is_inside(bound.meter.level) and job.can_split(slots, bound.meter.level, at) {
      bound.low
        <= weights[
          group_start(slots, bound.meter.level, at)..group_end(slots, bound.meter.level, at)
        ].sum()
        <= bound.high
    }
  } by {
    entries.outline_is_nested(job, slots, bound.meter.level)
    entries.group_is_closed(slots, bound.meter.level, at)
    end = group_end(slots, bound.meter.level, at)
    sums_are_in_step(job, costs, slots, plain, end - 1)
    lines_are_in_step(job, contents, costs, slots, plain, weights, end - 1)
    entries.slots_follow(job, slots, end - 1)
  }
}

// This isn't `has`, since a proof can't use one Set in place of another that's merely equal.
internal spec fn Bound.is_among(self, bounds: [Bound]) -> Bool {
  any bound in bounds { identical(bound, self) }
}

internal spec fn Bound.implies(self, other: Bound) -> Bool {
  @meter == other.meter and other.low <= @low and @high <= other.high
}
