// An outline's groups at one level come one after another, and each is closed.
part of entries

// Whether the mark is in a group at `level`, which includes its opening and its closing.
internal spec fn Mark.is_inside(self, level: Int) -> Bool {
  match self {
    :opening(its, _) | :closing(its, _) | :balancing(its, _, _) => its >= level
    :detail(_, _) => true
  }
}

spec fn Mark.leaves_open(self, level: Int) -> Bool { @is_inside(level) and not @closes(level) }

spec fn Mark.needs_open(self, level: Int) -> Bool { @is_inside(level) and not @opens(level) }

// Whether a group at `level` is open just where the next mark needs one to be.
internal spec fn is_nested(marks: [Mark], level: Int) -> Bool {
  is_nested_so_far(marks, level) and not (marks.last() is some(last) and last.leaves_open(level))
}

spec fn is_nested_so_far(marks: [Mark], level: Int) -> Bool {
  every at, mark in marks {
    mark.needs_open(level) == (at > 0 and marks[at - 1].leaves_open(level))
  }
}

internal proof fn outline_is_nested(job: Job, marks: [Mark], level: Int) {
  require job.begins_outline(marks), 0 <= level <= job.record_level()
  decreases marks.size

  claim is_nested_so_far(marks, level) and every mark in marks { job.exists(mark) }

  if marks.size > 0 { outline_is_nested(job, marks[..marks.size - 1], level) }
}

// Whether a group opens at `start`, and is still open at `at`.
spec fn is_open_from(marks: [Mark], level: Int, start: Int, at: Int) -> Bool {
  0 <= start < at <= marks.size and marks[start].opens(level) and every inside in start + 1..at {
    not marks[inside].opens(level) and not marks[inside].closes(level)
  }
}

internal spec fn is_group(marks: [Mark], level: Int, start: Int, end: Int) -> Bool {
  is_open_from(marks, level, start, end - 1) and end <= marks.size and marks[end - 1].closes(level)
}

// Whether the spans are all of the groups at `level` up to `limit`, in order.
internal spec fn are_groups_before(
  spans: [(Size, Size)],
  marks: [Mark],
  level: Int,
  limit: Int,
) -> Bool {
  has_no_group(marks, level, end_of(spans), limit) and every index, span in spans {
    is_group(marks, level, span.0, span.1)
      and has_no_group(marks, level, end_of(spans[..index]), span.0)
  }
}

internal spec fn end_of(spans: [(Size, Size)]) -> Int {
  if spans.last() is some(last) { last.1 } else { 0 }
}

internal spec fn has_no_group(marks: [Mark], level: Int, from: Int, to: Int) -> Bool {
  0 <= from <= to <= marks.size and every at in from..to { not marks[at].is_inside(level) }
}

internal proof fn group_is_around_its_marks(marks: [Mark], level: Int, start: Int, end: Int) {
  require is_group(marks, level, start, end)

  claim every at in start..end { group_start(marks, level, at) == start }
  claim every at in start..end { group_end(marks, level, at) == end }
}

internal proof fn group_is_closed(marks: [Mark], level: Int, at: Int) {
  require is_nested(marks, level), 0 <= at < marks.size, marks[at].is_inside(level)
  decreases marks.size - at

  spec last = group_end(marks, level, at) - 1

  claim marks[last].closes(level)
    and group_start(marks, level, last) == group_start(marks, level, at)

  if at + 1 < marks.size and not marks[at].closes(level) { group_is_closed(marks, level, at + 1) }
}

internal proof fn marks_follow(job: Job, marks: [Mark], at: Int) {
  require job.begins_outline(marks), 0 <= at < marks.size
  decreases marks.size

  claim job.exists(marks[at])
    and if at == 0 { marks[at].opens(0) } else { job.may_follow(marks[at - 1], marks[at]) }
  claim turns_in(marks[..at + 1]).is_prefix_of(turns_in(marks))

  if at + 1 < marks.size { marks_follow(job, marks[..marks.size - 1], at) }
}
