// Which groups each line is in.
part of promises

// The file is level 0, the declared groups follow, and a single record is the last level.
internal spec fn Job.record_level(self) -> Int { @file.groups.size + 1 }

internal spec fn Job.line_count(self, record: Int) -> Int {
  if 0 <= record < @records.size { @records[record].details.size } else { 0 }
}

internal spec fn Job.level_at(self, slot: Slot) -> Size {
  match slot {
    :opening(level, _) | :closing(level, _) | :balancing(level, _, _) => level
    :detail(_, _) => @record_level()
  }
}

// Whether the slots open and close the groups in a proper nest, with each line of each record in it
// exactly once, and only in groups that have its keys.
internal spec fn Job.is_outline(self, slots: [Slot]) -> Bool {
  @begins_outline(slots)
    and slots.last() is some(:closing(0, _))
    and every record in 0..@records.size {
      every line in 0..@line_count(record) { times_written(slots, record, line) == 1 }
    }
}

internal spec fn times_written(slots: [Slot], record: Int, line: Int) -> Int {
  slots.count(slot => slot.is_line(record, line))
}

internal spec fn Job.begins_outline(self, slots: [Slot]) -> Bool {
  slot = slots.last() else return true
  before = slots[..slots.size - 1]
  @begins_outline(before)
    and @exists(slot)
    and @has_right_keys(slot, before)
    and if before.last() is some(previous) {
      @may_follow(previous, slot)
    } else {
      slot is :opening(0, _)
    }
}

internal spec fn Job.exists(self, slot: Slot) -> Bool {
  match slot {
    :opening(level, first) | :closing(level, first) => @can_start(level, first)
    :balancing(level, first, index) =>
      @can_start(level, first) and index < balancing_at(@file, level).size
    :detail(record, line) => line < @line_count(record)
  }
}

// Only the file has no first record.
internal spec fn Job.can_start(self, level: Int, first: Size?) -> Bool {
  record = first else return level == 0
  1 <= level <= @record_level() and record < @records.size
}

// A group starts with its first record, and a record's lines are together and in order.
internal spec fn Job.may_follow(self, slot: Slot, next: Slot) -> Bool {
  match slot {
    :opening(_, none) => next is :opening(1, _) or @winds_up(0, 0, next)
    :opening(level, some(record)) => if level < @record_level() {
      next is :opening(inner, first) and inner == level + 1 and first == some(record)
    } else {
      next.is_line(record, 0)
    }
    :detail(record, line) => if line + 1 < @line_count(record) {
      next.is_line(record, line + 1)
    } else {
      next is :closing(level, _) and level == @record_level()
    }
    :balancing(level, _, index) => @winds_up(level, index + 1, next)
    :closing(level, _) => level > 0 and (next.opens(level) or @winds_up(level - 1, 0, next))
  }
}

// A group ends with a slot for each of its balancing lines in order, and then its closing. This is
// whether `next` is right once `done` of those lines have come.
internal spec fn Job.winds_up(self, level: Int, done: Int, next: Slot) -> Bool {
  if done >= balancing_at(@file, level).size { return next.closes(level) }
  next is :balancing(its, _, index) and its == level and index == done
}

// A group's own lines show the keys of its first record. So they have to name the same record as
// its opening, and each record in the group has to have that one's keys.
internal spec fn Job.has_right_keys(self, slot: Slot, before: [Slot]) -> Bool {
  match slot {
    :opening(_, _) => true
    :closing(level, first) | :balancing(level, first, _) => first == first_record(before, level)
    :detail(record, _) => every level in 1..@record_level() {
      first_record(before, level) is some(first) and @share_keys(first, record, level)
    }
  }
}

// The first record of the latest group to open at `level`.
internal spec fn first_record(slots: [Slot], level: Int) -> Size? {
  last = try slots.last()
  if last is :opening(opened, first) and opened == level { return first }
  first_record(slots[..slots.size - 1], level)
}

// Whether two records have the same keys for the group at `level`, and for all those around it.
internal spec fn Job.share_keys(self, a: Int, b: Int, level: Int) -> Bool {
  0 <= a < @records.size and 0 <= b < @records.size and every depth, group in @file.groups {
    depth >= level or @records[a].has_keys_of(@records[b], group.keys)
  }
}

// Where the group at `level` that's around a slot starts, at its opening.
internal spec fn group_start(slots: [Slot], level: Int, at: Int) -> Int {
  require 0 <= at < slots.size

  claim 0 <= result <= at

  if at == 0 or slots[at].opens(level) { at } else { group_start(slots, level, at - 1) }
}

// Where that group ends, just past its closing.
internal spec fn group_end(slots: [Slot], level: Int, at: Int) -> Int {
  require 0 <= at < slots.size
  decreases slots.size - at

  claim at < result <= slots.size

  if at + 1 == slots.size or slots[at].closes(level) {
    at + 1
  } else {
    group_end(slots, level, at + 1)
  }
}
