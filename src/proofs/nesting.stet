// The states that `nest` goes through on its way to an outline.
part of entries

// How many groups are open after this slot.
internal spec fn Slot.depth_after(self, job: Job) -> Int {
  match self {
    :opening(level, _) | :balancing(level, _, _) => level + 1
    :closing(level, _) => level
    :detail(_, _) => job.record_level() + 1
  }
}

// Whether the slots begin an outline, and `open` has the first records of the groups that are open.
spec fn leaves_open(job: Job, slots: [Slot], open: [Size?]) -> Bool {
  job.begins_outline(slots)
    and slots.last() is some(last)
    and last.depth_after(job) == open.size
    and open.size <= job.record_level() + 1
    and every level, first in open {
      first == promises.first_record(slots, level)
        and if first is some(record) { level > 0 and record < job.records.size } else { level == 0 }
    }
}

spec fn can_close(job: Job, slots: [Slot], open: [Size?]) -> Bool {
  last = slots.last() else return false
  leaves_open(job, slots, open) and match last {
    :opening(level, first) => level == 0 and first is none
    :closing(_, _) => true
    :balancing(_, _, _) => false
    :detail(record, line) => line + 1 == job.line_count(record)
  }
}

// Whether the innermost open group has had its last record, and `done` of its balancing lines.
spec fn is_winding_up(job: Job, slots: [Slot], open: [Size?], done: Int) -> Bool {
  if done == 0 { return can_close(job, slots, open) }
  leaves_open(job, slots, open)
    and slots.last() is some(:balancing(_, _, index))
    and index + 1 == done
}

spec fn can_open(job: Job, slots: [Slot], open: [Size?], record: Int) -> Bool {
  last = slots.last() else return false
  leaves_open(job, slots, open) and record < job.records.size and match last {
    :opening(level, first) => if first is some(its) { its == record } else { level == 0 }
    :closing(level, _) => 1 <= level <= job.record_level()
    :balancing(_, _, _) | :detail(_, _) => false
  }
}

spec fn can_add(job: Job, slots: [Slot], open: [Size?], record: Int) -> Bool {
  can_open(job, slots, open, record)
    and open.size == job.record_level() + 1
    and has_keys_of_open(job, open, record)
}

spec fn is_between_turns(job: Job, slots: [Slot], open: [Size?], done: [Turn]) -> Bool {
  can_close(job, slots, open)
    and if done.last() is some(turn) {
      open.size == job.record_level() + 1 and has_keys_of_open(job, open, turn.record)
    } else {
      open.size == 1
    }
}

spec fn has_keys_of_open(job: Job, open: [Size?], record: Int) -> Bool {
  every level in 1..job.record_level() {
    level < open.size and open[level] is some(first) and job.share_keys(first, record, level)
  }
}

spec fn has_lines_of(job: Job, slots: [Slot], done: [Turn]) -> Bool {
  every record in 0..job.records.size {
    every line in 0..job.line_count(record) {
      times_written(slots, record, line) == turns_of(done, record)
    }
  }
}

// Whether `after` only has more openings, balancing lines and closings at its end, with no rows.
spec fn adds_empty_slots(before: [Entry], after: [Entry]) -> Bool {
  before.is_prefix_of(after)
    and (every entry in after[before.size..] { entry.has_row_from([]) })
    and rows_in(after) == rows_in(before)
    and adds_lines(slots_of(before), slots_of(after), 0, 0)
}

// Whether `after` has just the first `count` lines of one record more than `before` does.
spec fn adds_lines(before: [Slot], after: [Slot], record: Int, count: Int) -> Bool {
  every other: Size {
    every line: Size {
      times_written(after, other, line)
        == times_written(before, other, line) + Int(other == record and line < count)
    }
  }
}

proof fn turn_adds_its_lines(
  job: Job,
  before: [Slot],
  opened: [Slot],
  after: [Slot],
  turns: [Turn],
  at: Int,
) {
  // A spec's list can be any length, but `adds_lines` only covers a record whose index is a Size.
  require job.records.size <= Size.max_items()
  require 0 <= at < turns.size
  require has_lines_of(job, before, turns[..at]), adds_lines(before, opened, 0, 0)
  require adds_lines(opened, after, turns[at].record, job.line_count(turns[at].record))

  claim has_lines_of(job, after, turns[..at + 1])
}

// Whether the slots end with the first `done` lines of the record.
spec fn is_within_record(job: Job, slots: [Slot], open: [Size?], record: Int, done: Int) -> Bool {
  last = slots.last() else return false
  leaves_open(job, slots, open)
    and has_keys_of_open(job, open, record)
    and if done == 0 {
      last is :opening(level, some(first)) and level == job.record_level() and first == record
    } else {
      last.is_line(record, done - 1)
    }
}

proof fn line_can_follow(job: Job, slots: [Slot], open: [Size?], record: Size, line: Size) {
  require is_within_record(job, slots, open, record, line), line < job.line_count(record)

  claim is_within_record(job, slots + [Slot.detail(record, line)], open, record, line + 1)
}
