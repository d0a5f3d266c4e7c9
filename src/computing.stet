// Fills in the fields that the writer works out, and holds the result to the declared limits.
part proofs/filling, proofs/fitting, proofs/limiting

import ./drafting { are_drafted, is_drafted }
import ./entries { Entry, end_of, have_their_shapes, is_nested, slots_of }
import ./layouts { Field, Layout, Limit, Measure, Reach }
import ./numbers
import ./promises {
  Job, are_sums_within, columns, details_in, group_end, is_amount, is_given, reach_of, limits_at,
  measure_in, number_due, places_measured, summary_of,
}
import ./reading { is_printable, number_in }
import ./results { Misfit, Place }
import ./rows
import ./schema { Ceiling, Computed, Schema, are_ceilings, are_computed_fields }
import ./tallies

internal fn fill_all(
  schema: Schema,
  edit nested: [Entry],
  edit misfits: List<Misfit>,
  job: ProofOnly<Job>,
) {
  spec is_ready = is_drafted_outline(job, schema, old nested)

  claim if have_their_shapes(old nested, schema.layouts) {
    have_their_shapes(nested, schema.layouts)
  }

  claim (old misfits).is_prefix_of(misfits) and slots_of(nested) == slots_of(old nested)
  claim if is_ready { are_drafted(job, nested) }
  claim if is_ready and misfits.is_empty() { has_right_tallies(job, nested) }
  claim if is_ready and job.do_numbers_fit(old nested) { misfits.size == old misfits.size }
  claim if is_ready { have_same_shares(job, old nested, nested) }

  for index, computed in schema.computed {
    invariant if is_ready {
      are_drafted(job, nested) and have_same_shares(job, old nested, nested)
    }

    // A number that fitted at the start still does, since filling a field changes no share.
    invariant if is_ready and job.do_numbers_fit(old nested) { misfits.size == old misfits.size }

    invariant if is_ready and misfits.is_empty() {
      are_filled(job, schema.computed[..index], nested)
    }

    spec before = nested
    proof if is_ready {
      entries.outline_is_nested(job, slots_of(nested), computed.level)
    }

    proof if is_ready and job.do_numbers_fit(old nested) {
      field_has_room(job, computed, old nested, nested)
    }

    fill_field(computed, schema.block_lines, edit nested, edit misfits)
    proof if is_ready {
      filling_keeps_drafts(job, computed, before, nested)
      filling_keeps_all_shares(job, computed, before, nested)
    }

    proof if is_ready and misfits.is_empty() {
      one_more_is_filled(job, schema.computed, index, schema.block_lines, before, nested)
    }
  }

  proof if is_ready and misfits.is_empty() { all_are_filled(job, schema.computed, nested) }
}

// Fills in one field, on every line that has it.
fn fill_field(
  computed: Computed,
  block_lines: Int,
  edit nested: [Entry],
  edit misfits: List<Misfit>,
) {
  spec is_ready = block_lines >= 1
    and not is_amount(computed.field)
    and is_nested(slots_of(old nested), computed.level)

  claim differ_only_in(computed, old nested, nested) and (old misfits).is_prefix_of(misfits)
  claim if is_ready and misfits.is_empty() {
    is_filled_before(nested.size, computed, block_lines, old nested, nested)
  }

  claim if is_ready and has_room(computed, block_lines, old nested) {
    misfits.size == old misfits.size
  }

  spans = entries.spans(nested, computed.level)
  for index, (start, end) in spans {
    spec done = end_of(spans[..index])

    invariant if is_ready {
      done <= nested.size and nested[done..] == (old nested)[done..]
    }

    invariant if is_ready and misfits.is_empty() {
      is_filled_before(done, computed, block_lines, old nested, nested)
    }

    spec before = nested
    proof if is_ready and has_room(computed, block_lines, old nested) {
      group_has_room(computed, block_lines, old nested, start, end)
    }

    fill_group(computed, block_lines, edit nested[start..end], edit misfits)
    proof if is_ready and misfits.is_empty() {
      group_is_filled(computed, block_lines, old nested, before, nested, done, start, end)
    }
  }
}

fn fill_group(
  computed: Computed,
  block_lines: Int,
  edit group: [Entry],
  edit misfits: List<Misfit>,
) {
  claim differ_only_in(computed, old group, group) and (old misfits).is_prefix_of(misfits)
  claim if block_lines >= 1 and misfits.is_empty() {
    every at, entry in group {
      shows(entry, computed, number_in_group(computed, block_lines, old group, at), [])
    }
  }

  claim if block_lines >= 1 and has_room_in_group(computed, block_lines, old group) {
    misfits.size == old misfits.size
  }

  if computed.field.source is :sequence(sequence) {
    fill_sequence(computed, sequence.start, edit group, edit misfits)
  } else {
    fill_summary(computed, block_lines, edit group, edit misfits)
  }
}

// Writes one group's count or total, on whichever of its lines shows it.
fn fill_summary(
  computed: Computed,
  block_lines: Int,
  edit group: [Entry],
  edit misfits: List<Misfit>,
) {
  claim differ_only_in(computed, old group, group)
  claim (old misfits).is_prefix_of(misfits)
  claim if block_lines >= 1 or computed.field.source is :summary(_) {
    every entry in group {
      shows(entry, computed, summary_number(computed, block_lines, old group), misfits)
    }
  }

  claim if block_lines >= 1
      and (every entry in old group {
        takes(entry, computed, summary_number(computed, block_lines, old group))
      }) {
    misfits.size == old misfits.size
  }

  number = summarize(computed.field, computed.tally.of_entries(group), block_lines)
  for edit entry in group { show(computed, number, edit entry, edit misfits) }
}

// Returns what a field shows for a group's count or total.
fn summarize(field: Field, sum: i128, block_lines: Int) -> i128 {
  claim if block_lines >= 1 or field.source is :summary(_) {
    result == summary_of(field, sum, block_lines)
  }

  match field.source {
    // A negative sum is left whole, so that it's reported whatever its last digits are.
    :hash(_) if sum >= 0 and field.picture is :number(picture) =>
      sum % (numbers.largest_of(field.width() - numbers.mark_width(picture.mark)) + 1)
    :block_count => (sum + block_lines - 1) / block_lines
    else => sum
  }
}

fn fill_sequence(computed: Computed, start: u64, edit group: [Entry], edit misfits: List<Misfit>) {
  claim differ_only_in(computed, old group, group)
  claim (old misfits).is_prefix_of(misfits)
  claim every at, entry in group {
    shows(entry, computed, sequence_number(computed, start, old group, at), misfits)
  }

  claim if (every at, entry in old group {
    takes(entry, computed, sequence_number(computed, start, old group, at))
  }) {
    misfits.size == old misfits.size
  }

  var number = i128(start) - 1
  for at, edit entry in group {
    invariant number == start - 1 + (old group)[..at].sum(each => computed.tally.weight(each))

    number += computed.tally.of_entry(entry)
    show(computed, number, edit entry, edit misfits)
  }
}

// Writes `number` if the entry is a line that has the field.
fn show(computed: Computed, number: i128, edit entry: Entry, edit misfits: List<Misfit>) {
  claim differs_only_in(computed, old entry, entry)
  claim (old misfits).is_prefix_of(misfits) and shows(entry, computed, number, misfits)
  claim (misfits.size == old misfits.size) == takes(old entry, computed, number)

  edit row = entry.row else return
  if row.layout != computed.layout { return }

  field = computed.field
  bytes = computed.picture.encode(number, field.width()) catch reason {
    misfits.push(Misfit {
      place: row.place,
      layout: computed.layout_name,
      field: field.name,
      reason,
    })

    return
  }

  row.put(field, bytes)
}

// Reports each group that's beyond a limit. That can be the file, or a group whose first record is
// too much by itself.
internal fn check_limits(
  schema: Schema,
  nested: [Entry],
  edit misfits: List<Misfit>,
  job: ProofOnly<Job>,
) {
  spec is_ready = is_drafted_outline(job, schema, nested)

  claim (old misfits).is_prefix_of(misfits)
  claim if is_ready {
    (misfits.size == old misfits.size) == job.is_within_limits(nested)
  }

  for index, ceiling in schema.ceilings {
    invariant if is_ready {
      (misfits.size == old misfits.size)
        == every done in schema.ceilings[..index] { is_kept(done, nested) }
    }

    proof if is_ready {
      entries.outline_is_nested(job, slots_of(nested), ceiling.level)
    }

    check_limit(ceiling, nested, edit misfits)
  }

  proof if is_ready { ceilings_are_the_limits(job, schema.ceilings, nested) }
}

fn check_limit(ceiling: Ceiling, nested: [Entry], edit misfits: List<Misfit>) {
  spec is_ready = is_nested(slots_of(nested), ceiling.level)

  claim (old misfits).is_prefix_of(misfits)
  claim if is_ready {
    (misfits.size == old misfits.size) == is_kept(ceiling, nested)
  }

  spans = entries.spans(nested, ceiling.level)
  for index, (start, end) in spans {
    invariant if is_ready {
      (misfits.size == old misfits.size) == is_kept_before(end_of(spans[..index]), ceiling, nested)
    }

    proof if is_ready {
      one_more_is_checked(ceiling, nested, end_of(spans[..index]), start, end)
    }

    if is_within(ceiling, nested[start..end]) { continue }
    (place, layout) = if nested[start].slot is :opening(_, some(record)) {
      (Place.group(record), ceiling.group[..])
    } else {
      (Place.file, "")
    }

    misfits.push(Misfit { place, layout, field: ceiling.name, reason: :over_limit(ceiling.most) })
  }
}

fn is_within(ceiling: Ceiling, group: [Entry]) -> Bool {
  claim result == is_kept_by(ceiling, group)

  for tally in ceiling.tallies {
    if not -ceiling.units <= tally.of_entries(group) <= ceiling.units { return false }
  }

  true
}

spec fn keeps_shape(before: Entry, after: Entry) -> Bool {
  row = after.row else return true
  before.row is some(earlier)
    and row.layout == earlier.layout
    and row.bytes.size == earlier.bytes.size
    and if is_printable(earlier.bytes) { is_printable(row.bytes) } else { true }
}

// Whether nothing has changed but one computed field's columns.
spec fn differs_only_in(computed: Computed, before: Entry, after: Entry) -> Bool {
  earlier = before.row else return after == before
  if earlier.layout != computed.layout { return after == before }
  keeps_shape(before, after)
    and after.slot == before.slot
    and after.row is some(row)
    and row.place == earlier.place
    and row.units == earlier.units
    and every at, byte in row.bytes {
      computed.field.first - 1 <= at < computed.field.last or byte == earlier.bytes[at]
    }
}

spec fn differ_only_in(computed: Computed, before: [Entry], after: [Entry]) -> Bool {
  after.size == before.size
    and every at, entry in after { differs_only_in(computed, before[at], entry) }
}

// Whether an entry that has the computed field reads as `number` there, or has been reported.
spec fn shows(entry: Entry, computed: Computed, number: Int, misfits: [Misfit]) -> Bool {
  row = entry.row else return true
  field = computed.field
  row.layout != computed.layout
    or rows.is_reported(misfits, row.place, field)
    or 1 <= field.first <= field.last <= row.bytes.size
      and number_in(row.bytes[field.first - 1..field.last], computed.picture) == some(number)
}

// Whether the number fits the computed field, if the entry has that.
spec fn takes(entry: Entry, computed: Computed, number: Int) -> Bool {
  field = computed.field
  not has_field(entry, computed)
    or numbers.fits(number, field.last - field.first + 1, computed.picture)
}

spec fn sequence_number(computed: Computed, start: Int, group: [Entry], at: Int) -> Int {
  require 0 <= at < group.size

  start - 1 + group[..at + 1].sum(entry => computed.tally.weight(entry))
}

spec fn summary_number(computed: Computed, block_lines: Int, group: [Entry]) -> Int {
  summary_of(computed.field, group.sum(entry => computed.tally.weight(entry)), block_lines)
}

spec fn number_in_group(computed: Computed, block_lines: Int, group: [Entry], at: Int) -> Int {
  require 0 <= at < group.size

  if computed.field.source is :sequence(sequence) {
    sequence_number(computed, sequence.start, group, at)
  } else {
    summary_number(computed, block_lines, group)
  }
}
