// Filling in one field disturbs no other.
part of computing

proof fn other_fields_are_kept(computed: Computed, layout: Layout, before: Entry, after: Entry) {
  require layout.is_sound(),
    layout.fields.has(computed.field),
    differs_only_in(computed, before, after)

  claim if before.row is some(earlier) and after.row is some(row) {
    every field in layout.fields {
      field == computed.field or columns(row.bytes, field) == columns(earlier.bytes, field)
    }
  }
}

proof fn filling_keeps_draft(job: Job, computed: Computed, before: Entry, after: Entry) {
  require job.file.is_sound(), computed.is_declared_in(job.file)
  require is_drafted(job, before), differs_only_in(computed, before, after)

  claim is_drafted(job, after)

  other_fields_are_kept(computed, job.file.listed()[computed.layout], before, after)
}

proof fn filling_keeps_drafts(job: Job, computed: Computed, before: [Entry], after: [Entry]) {
  require job.file.is_sound(), computed.is_declared_in(job.file)
  require are_drafted(job, before), differ_only_in(computed, before, after)

  claim are_drafted(job, after)

  prove every at, entry in after { is_drafted(job, entry) } by {
    filling_keeps_draft(job, computed, before[at], entry)
  }
}

spec fn due_at(at: Int, computed: Computed, block_lines: Int, drafted: [Entry]) -> Int {
  number_due(
    computed.field,
    computed.tally.weights(drafted),
    marks_of(drafted),
    computed.level,
    at,
    block_lines,
  )
}

// Whether the field is right on each line before `limit` that's in one of its groups.
spec fn is_filled_before(
  limit: Int,
  computed: Computed,
  block_lines: Int,
  drafted: [Entry],
  nested: [Entry],
) -> Bool {
  0 <= limit <= nested.size and nested.size == drafted.size and every at in 0..limit {
    not drafted[at].mark.is_inside(computed.level)
      or shows(nested[at], computed, due_at(at, computed, block_lines, drafted), [])
  }
}

proof fn group_has_what_is_due(
  computed: Computed,
  block_lines: Int,
  drafted: [Entry],
  start: Int,
  end: Int,
  at: Int,
) {
  require entries.is_group(marks_of(drafted), computed.level, start, end), start <= at < end

  claim number_in_group(computed, block_lines, drafted[start..end], at - start)
    == due_at(at, computed, block_lines, drafted)

  weights = computed.tally.weights(drafted)
  entries.group_is_around_its_marks(marks_of(drafted), computed.level, start, end)
  unfold number_due(computed.field, weights, marks_of(drafted), computed.level, at, block_lines)
  prove weights[start..end].sum() == drafted[start..end].sum(entry => computed.tally.weight(entry))
  prove weights[start..at + 1].sum()
    == drafted[start..at + 1].sum(entry => computed.tally.weight(entry))
}

proof fn group_is_filled(
  computed: Computed,
  block_lines: Int,
  drafted: [Entry],
  before: [Entry],
  after: [Entry],
  done: Int,
  start: Int,
  end: Int,
) {
  require entries.is_group(marks_of(drafted), computed.level, start, end)
  require entries.has_no_group(marks_of(drafted), computed.level, done, start)
  require is_filled_before(done, computed, block_lines, drafted, before)
  require after.size == before.size, after[..start] == before[..start]
  require every at, entry in after[start..end] {
    shows(entry, computed, number_in_group(computed, block_lines, drafted[start..end], at), [])
  }

  claim is_filled_before(end, computed, block_lines, drafted, after)

  prove every at in start..end {
    shows(after[at], computed, due_at(at, computed, block_lines, drafted), [])
  } by {
    group_has_what_is_due(computed, block_lines, drafted, start, end, at)
    prove after[start..end][at - start] == after[at]
  }
}
