// Filling in one field disturbs no other.
part of computing

// Whether the schema is the job's, and the entries have all but their computed fields.
internal spec fn is_drafted_outline(job: Job, schema: Schema, nested: [Entry]) -> Bool {
  schema.is_faithful()
    and schema.declared == job.file
    and job.is_outline(slots_of(nested))
    and are_drafted(job, nested)
}

proof fn other_fields_are_kept(computed: Computed, layout: Layout, before: Entry, after: Entry) {
  require layout.is_sound(),
    layout.fields.has(computed.field),
    differs_only_in(computed, before, after)

  claim if before.row is some(earlier) and after.row is some(row) {
    every field in layout.fields {
      field == computed.field or columns(row.bytes, field) == columns(earlier.bytes, field)
    }
  }
}

proof fn filling_keeps_draft(job: Job, computed: Computed, before: Entry, after: Entry) {
  require job.file.is_sound(), computed.is_declared_in(job.file), not is_amount(computed.field)
  require is_drafted(job, before), differs_only_in(computed, before, after)

  claim is_drafted(job, after)

  other_fields_are_kept(computed, job.file.listed()[computed.layout], before, after)
}

proof fn filling_keeps_drafts(job: Job, computed: Computed, before: [Entry], after: [Entry]) {
  require job.file.is_sound(), computed.is_declared_in(job.file), not is_amount(computed.field)
  require are_drafted(job, before), differ_only_in(computed, before, after)

  claim are_drafted(job, after)

  prove every at, entry in after { is_drafted(job, entry) } by {
    filling_keeps_draft(job, computed, before[at], entry)
  }
}

internal spec fn due_at(at: Int, computed: Computed, block_lines: Int, drafted: [Entry]) -> Int {
  number_due(
    computed.field,
    computed.tally.weights(drafted),
    slots_of(drafted),
    computed.level,
    at,
    block_lines,
  )
}

// Whether the field is right on each line before `limit` that's in one of its groups.
spec fn is_filled_before(
  limit: Int,
  computed: Computed,
  block_lines: Int,
  drafted: [Entry],
  nested: [Entry],
) -> Bool {
  0 <= limit <= nested.size and nested.size == drafted.size and every at in 0..limit {
    not drafted[at].slot.is_inside(computed.level)
      or shows(nested[at], computed, due_at(at, computed, block_lines, drafted), [])
  }
}

proof fn group_has_what_is_due(
  computed: Computed,
  block_lines: Int,
  drafted: [Entry],
  start: Int,
  end: Int,
  at: Int,
) {
  require entries.is_group(slots_of(drafted), computed.level, start, end), start <= at < end
  require not is_amount(computed.field)

  claim number_in_group(computed, block_lines, drafted[start..end], at - start)
    == due_at(at, computed, block_lines, drafted)

  entries.group_is_around_its_slots(slots_of(drafted), computed.level, start, end)
}

proof fn group_is_filled(
  computed: Computed,
  block_lines: Int,
  drafted: [Entry],
  before: [Entry],
  after: [Entry],
  done: Int,
  start: Int,
  end: Int,
) {
  require entries.is_group(slots_of(drafted), computed.level, start, end),
    not is_amount(computed.field)
  require entries.has_no_group(slots_of(drafted), computed.level, done, start)
  require is_filled_before(done, computed, block_lines, drafted, before)
  require after.size == before.size, after[..start] == before[..start]
  require every at, entry in after[start..end] {
    shows(entry, computed, number_in_group(computed, block_lines, drafted[start..end], at), [])
  }

  claim is_filled_before(end, computed, block_lines, drafted, after)

  prove every at in start..end {
    shows(after[at], computed, due_at(at, computed, block_lines, drafted), [])
  } by {
    group_has_what_is_due(computed, block_lines, drafted, start, end, at)
  }
}

// Whether the field is right on each line that has it.
spec fn is_filled(job: Job, computed: Computed, nested: [Entry]) -> Bool {
  layout = job.file.listed().get(computed.layout) else return false
  every at, entry in nested {
    not has_field(entry, computed) or job.shows_number(layout, computed.field, nested, at)
  }
}

internal spec fn has_field(entry: Entry, computed: Computed) -> Bool {
  entry.row is some(row) and row.layout == computed.layout
}

spec fn are_filled(job: Job, all: [Computed], nested: [Entry]) -> Bool {
  every computed in all { is_filled(job, computed, nested) }
}

// Whether `after` is a drafted outline, with one more field filled in.
spec fn is_step(job: Job, computed: Computed, before: [Entry], after: [Entry]) -> Bool {
  job.file.is_sound()
    and computed.is_declared_in(job.file)
    and not is_amount(computed.field)
    and job.is_outline(slots_of(before))
    and are_drafted(job, before)
    and are_drafted(job, after)
    and differ_only_in(computed, before, after)
}

proof fn filling_keeps_share(
  job: Job,
  computed: Computed,
  measure: Measure,
  reach: Reach,
  places: Int,
  before: Entry,
  after: Entry,
) {
  require job.file.is_sound(),
    computed.is_declared_in(job.file),
    not is_amount(computed.field),
    tallies.can_measure(details_in(job.file, reach), measure, places)
  require is_drafted(job, before), differs_only_in(computed, before, after)

  claim job.share(measure, reach, after) == job.share(measure, reach, before)

  other_fields_are_kept(computed, job.file.listed()[computed.layout], before, after)
  unfold job.share(measure, reach, after)
  unfold job.share(measure, reach, before)
}

proof fn filling_keeps_shares(
  job: Job,
  computed: Computed,
  measure: Measure,
  reach: Reach,
  places: Int,
  before: [Entry],
  after: [Entry],
) {
  require is_step(job, computed, before, after),
    tallies.can_measure(details_in(job.file, reach), measure, places)

  claim job.shares(measure, reach, after) == job.shares(measure, reach, before)
    and slots_of(after) == slots_of(before)

  prove every at, entry in after {
    job.share(measure, reach, entry) == job.share(measure, reach, before[at])
  } by {
    filling_keeps_share(job, computed, measure, reach, places, before[at], entry)
  }
}

// On a line that has the field, the writer and the declaration agree on what's due.
internal proof fn due_is_as_declared(job: Job, computed: Computed, nested: [Entry], at: Int) {
  require computed.is_declared_in(job.file), job.file.is_sound()
  require job.is_outline(slots_of(nested)), are_drafted(job, nested)
  require 0 <= at < nested.size, has_field(nested[at], computed)

  spec layout = job.file.listed()[computed.layout]

  claim nested[at].slot.is_inside(computed.level)
  claim job.reach_at(layout, computed.field, nested[at].slot)
    == reach_of(job.file, layout, computed.field, computed.level)
  claim due_at(at, computed, job.file.blocks?.lines else 1, nested)
    == job.number_at(layout, computed.field, nested, at)

  tallies.weights_are_shares(
    job,
    computed.tally,
    measure_in(layout, computed.field),
    reach_of(job.file, layout, computed.field, computed.level),
    computed.picture.places,
    nested,
  )
}

proof fn field_is_filled(
  job: Job,
  computed: Computed,
  block_lines: Int,
  before: [Entry],
  after: [Entry],
) {
  require is_step(job, computed, before, after), block_lines == (job.file.blocks?.lines else 1)
  require is_filled_before(after.size, computed, block_lines, before, after)

  claim is_filled(job, computed, after)

  layout = job.file.listed()[computed.layout]
  filling_keeps_shares(
    job,
    computed,
    measure_in(layout, computed.field),
    reach_of(job.file, layout, computed.field, computed.level),
    computed.picture.places,
    before,
    after,
  )
  prove every at, entry in after {
    if has_field(entry, computed) { job.shows_number(layout, computed.field, after, at) }
  } by {
    due_is_as_declared(job, computed, before, at)
  }
}

proof fn field_stays_filled(
  job: Job,
  computed: Computed,
  earlier: Computed,
  before: [Entry],
  after: [Entry],
) {
  require is_step(job, computed, before, after), earlier.is_declared_in(job.file)
  require is_filled(job, earlier, before), is_filled(job, computed, after)

  claim is_filled(job, earlier, after)

  layout = job.file.listed()[earlier.layout]
  filling_keeps_shares(
    job,
    computed,
    measure_in(layout, earlier.field),
    reach_of(job.file, layout, earlier.field, earlier.level),
    earlier.picture.places,
    before,
    after,
  )
}

proof fn one_more_is_filled(
  job: Job,
  all: [Computed],
  index: Int,
  block_lines: Int,
  before: [Entry],
  after: [Entry],
) {
  require 0 <= index < all.size, every computed in all { computed.is_declared_in(job.file) }
  require is_step(job, all[index], before, after), block_lines == (job.file.blocks?.lines else 1)
  require is_filled_before(after.size, all[index], block_lines, before, after)
  require are_filled(job, all[..index], before)

  claim are_filled(job, all[..index + 1], after)

  field_is_filled(job, all[index], block_lines, before, after)
  prove every earlier in all[..index] { is_filled(job, earlier, after) } by {
    field_stays_filled(job, all[index], earlier, before, after)
  }
}

// Whether each computed field is right, apart from the amounts.
internal spec fn has_right_tallies(job: Job, nested: [Entry]) -> Bool {
  every at, entry in nested {
    if job.layout_of(entry) is some(layout) {
      every field in layout.fields {
        not field.is_filled_in_later() or job.shows_number(layout, field, nested, at)
      }
    } else {
      true
    }
  }
}

proof fn all_are_filled(job: Job, all: [Computed], nested: [Entry]) {
  require are_computed_fields(all, job.file, job.file.listed())
  require are_drafted(job, nested), are_filled(job, all, nested)

  claim has_right_tallies(job, nested)
}
