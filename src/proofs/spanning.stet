// An outline's groups at one level come one after another, and each is closed.
part of entries

// Whether the slot is in a group at `level`, which includes its opening and its closing.
internal spec fn Slot.is_inside(self, level: Int) -> Bool {
  match self {
    :opening(its, _) | :closing(its, _) | :balancing(its, _, _) => its >= level
    :detail(_, _) => true
  }
}

spec fn Slot.leaves_open(self, level: Int) -> Bool { @is_inside(level) and not @closes(level) }

spec fn Slot.needs_open(self, level: Int) -> Bool { @is_inside(level) and not @opens(level) }

// Whether a group at `level` is open just where the next slot needs one to be.
internal spec fn is_nested(slots: [Slot], level: Int) -> Bool {
  is_nested_so_far(slots, level) and not (slots.last() is some(last) and last.leaves_open(level))
}

spec fn is_nested_so_far(slots: [Slot], level: Int) -> Bool {
  every at, slot in slots {
    slot.needs_open(level) == (at > 0 and slots[at - 1].leaves_open(level))
  }
}

internal proof fn outline_is_nested(job: Job, slots: [Slot], level: Int) {
  require job.begins_outline(slots), 0 <= level <= job.record_level()
  decreases slots.size

  claim is_nested_so_far(slots, level) and every slot in slots { job.exists(slot) }

  if slots.size > 0 { outline_is_nested(job, slots[..slots.size - 1], level) }
}

// Whether a group opens at `start`, and is still open at `at`.
spec fn is_open_from(slots: [Slot], level: Int, start: Int, at: Int) -> Bool {
  0 <= start < at <= slots.size and slots[start].opens(level) and every inside in start + 1..at {
    not slots[inside].opens(level) and not slots[inside].closes(level)
  }
}

internal spec fn is_group(slots: [Slot], level: Int, start: Int, end: Int) -> Bool {
  is_open_from(slots, level, start, end - 1) and end <= slots.size and slots[end - 1].closes(level)
}

// Whether the spans are all of the groups at `level` up to `limit`, in order.
internal spec fn are_groups_before(
  spans: [(Size, Size)],
  slots: [Slot],
  level: Int,
  limit: Int,
) -> Bool {
  has_no_group(slots, level, end_of(spans), limit) and every index, span in spans {
    is_group(slots, level, span.0, span.1)
      and has_no_group(slots, level, end_of(spans[..index]), span.0)
  }
}

internal spec fn end_of(spans: [(Size, Size)]) -> Int {
  if spans.last() is some(last) { last.1 } else { 0 }
}

internal spec fn has_no_group(slots: [Slot], level: Int, from: Int, to: Int) -> Bool {
  0 <= from <= to <= slots.size and every at in from..to { not slots[at].is_inside(level) }
}

internal proof fn group_is_around_its_slots(slots: [Slot], level: Int, start: Int, end: Int) {
  require is_group(slots, level, start, end)

  claim every at in start..end { group_start(slots, level, at) == start }
  claim every at in start..end { group_end(slots, level, at) == end }
}

internal proof fn group_is_closed(slots: [Slot], level: Int, at: Int) {
  require is_nested(slots, level), 0 <= at < slots.size, slots[at].is_inside(level)
  decreases slots.size - at

  spec last = group_end(slots, level, at) - 1

  claim slots[last].closes(level)
    and group_start(slots, level, last) == group_start(slots, level, at)

  if at + 1 < slots.size and not slots[at].closes(level) { group_is_closed(slots, level, at + 1) }
}

internal proof fn slots_follow(job: Job, slots: [Slot], at: Int) {
  require job.begins_outline(slots), 0 <= at < slots.size
  decreases slots.size

  claim job.exists(slots[at])
    and if at == 0 { slots[at].opens(0) } else { job.may_follow(slots[at - 1], slots[at]) }
  claim turns_in(slots[..at + 1]).is_prefix_of(turns_in(slots))

  if at + 1 < slots.size { slots_follow(job, slots[..slots.size - 1], at) }
}
