// The balancing lines that are drafted have the amounts that are promised.
part of balancing

// Whether the entries have all but their balancing lines and their computed fields.
internal spec fn can_balance(drafter: Drafter, nested: [Entry]) -> Bool {
  drafter.is_ready()
    and drafter.job.is_outline(slots_of(nested))
    and are_drafted(drafter.job, nested)
    and every entry in nested {
      drafter.job.exists(entry.slot)
        and (entry.slot is not :balancing(_, _, _) or entry.row is none)
    }
}

internal spec fn differ_in_balancing(before: [Entry], after: [Entry]) -> Bool {
  slots_of(after) == slots_of(before)
    and after.size == before.size
    and every at, entry in after { entry.slot is :balancing(_, _, _) or entry == before[at] }
}

internal spec fn line_at(drafter: Drafter, slot: Slot) -> Balancer? {
  :balancing(level, _, index) = slot else return none
  (try drafter.schema.balancing.get(level)).get(index)
}

// To a proof, this is none if the call doesn't return.
internal fn known_blank(drafter: Drafter, line: Balancer, first_record: Size?) -> Draft? {
  draft_blank(drafter, line, first_record)
}

// The row that a line has, in a group with this first record and this sum.
internal spec fn row_for(drafter: Drafter, line: Balancer, first_record: Size?, sum: Int) -> Row? {
  opaque

  if not i128.min_value() <= sum <= i128.max_value() { return none }
  (try known_blank(drafter, line, first_record)).with_sum(line, sum)?.row
}

internal spec fn row_at(drafter: Drafter, slot: Slot, sum: Int) -> Row? {
  :balancing(_, first_record, _) = slot else return none
  row_for(drafter, try line_at(drafter, slot), first_record, sum)
}

// What the records add up to, for the balancing line at `at`.
internal spec fn sum_at(drafter: Drafter, nested: [Entry], at: Int) -> Int {
  opaque

  if not 0 <= at < nested.size { return 0 }
  slots = slots_of(nested)
  line = line_at(drafter, slots[at]) else return 0
  level = drafter.job.level_at(slots[at])
  line.amount.tally.weights(nested)[group_start(slots, level, at)..group_end(slots, level, at)]
    .sum()
}

spec fn amount_for(line: Balancer, sum: Int) -> Int {
  if line.amount.field.source is :balance(balance) and balance.is_reversed { -sum } else { sum }
}

spec fn takes(line: Balancer, sum: Int) -> Bool {
  sum == 0 or fits_number(line.amount.field, amount_for(line, sum))
}

// Whether a draft is the blank one, with the amount either written or reported.
spec fn is_with_amount(draft: Draft, blank: Draft, line: Balancer, amount: Int) -> Bool {
  field = line.amount.field
  picture = line.amount.picture
  if not numbers.fits(amount, field.last - field.first + 1, picture) {
    return draft.row == blank.row and draft.misfits.size > blank.misfits.size
  }

  (row, before) = (draft.row, blank.row)
  draft.misfits == blank.misfits
    and row.layout == before.layout
    and row.place == before.place
    and row.bytes.size == before.bytes.size
    and (not is_printable(before.bytes) or is_printable(row.bytes))
    and number_in(columns(row.bytes, field), picture) == some(amount)
    and (every at, byte in row.bytes {
      field.first - 1 <= at < field.last or byte == before.bytes[at]
    })
    and row.units.size == before.units.size
    and every index, units in row.units {
      units == if index == line.amount_index { amount } else { before.units[index] }
    }
}

proof fn amount_reads_back(
  drafter: Drafter,
  slot: Slot,
  line: Balancer,
  blank: Draft,
  draft: Draft,
  amount: Int,
) {
  require drafter.is_ready(),
    drafter.job.exists(slot),
    identical(line_at(drafter, slot), some(line))
  require blank.row.layout == line.amount.layout,
    is_with_amount(draft, blank, line, amount),
    amount != 0

  spec layout = drafter.job.file.listed()[line.amount.layout]
  spec field = line.amount.field

  require slot is :balancing(_, first, _) and is_row_of_group(drafter.job, blank.row, layout, first)

  claim drafting.is_row_for(drafter.job, draft.row, slot)
  claim units_in(field, columns(draft.row.bytes, field))
    == if fits_number(field, amount) { amount } else { 0 }

  line_is_as_declared(drafter, slot, line)
  prove layout.is_sound()
  prove every index, other in layout.fields {
    index == line.amount_index or columns(draft.row.bytes, other) == columns(blank.row.bytes, other)
  }
}

// Whether an entry is right for the place `at` in these entries, if it's a balancing line.
spec fn is_done(drafter: Drafter, entry: Entry, nested: [Entry], at: Int) -> Bool {
  line = line_at(drafter, entry.slot) else return true
  sum = sum_at(drafter, nested, at)
  entry.row == row_at(drafter, entry.slot, sum)
    and has_amount(entry, line.amount.field, amount_for(line, sum))
}

// Whether each amount before `limit` fits.
internal spec fn do_amounts_fit(drafter: Drafter, nested: [Entry], limit: Int) -> Bool {
  every at, entry in nested {
    at >= limit
      or if line_at(drafter, entry.slot) is some(line) {
        takes(line, sum_at(drafter, nested, at))
      } else {
        true
      }
  }
}

// Whether the entries have all but their other computed fields.
internal spec fn has_balanced(drafter: Drafter, nested: [Entry]) -> Bool {
  drafter.is_ready()
    and drafter.job.is_outline(slots_of(nested))
    and are_drafted(drafter.job, nested)
    and every at, entry in nested {
      drafter.job.exists(entry.slot) and is_done(drafter, entry, nested, at)
    }
}

// An amount covers its own group, and adds up a field of the caller's lines alone.
internal proof fn line_is_as_declared(drafter: Drafter, slot: Slot, line: Balancer) {
  require drafter.is_ready(),
    drafter.job.exists(slot),
    identical(line_at(drafter, slot), some(line))

  spec file = drafter.job.file
  spec layout = file.listed()[line.amount.layout]
  spec measure = measure_in(layout, line.amount.field)
  spec reach = Reach.own_lines

  claim line.is_for(layout, file) and drafter.job.layout_at(slot) == some(layout)
  claim line.amount.level == drafter.job.level_at(slot)
  claim line.amount.tally.is_for(measure, reach, file)
  claim tallies.can_measure(details_in(file, reach), measure, line.amount.picture.places)
  claim line.amount.field.picture is :number(picture) and picture == line.amount.picture

  prove file.has_at(drafter.job.level_at(slot), layout)
}

// No amount takes in a balancing line.
internal proof fn balancing_adds_nothing(
  drafter: Drafter,
  slot: Slot,
  line: Balancer,
  entry: Entry,
) {
  require drafter.is_ready(),
    drafter.job.exists(slot),
    identical(line_at(drafter, slot), some(line))
  require is_drafted(drafter.job, entry), entry.slot is not :detail(_, _)

  claim line.amount.tally.weight(entry) == 0

  line_is_as_declared(drafter, slot, line)
}

proof fn sum_is_kept(drafter: Drafter, before: [Entry], after: [Entry], at: Int) {
  require can_balance(drafter, before),
    differ_in_balancing(before, after),
    are_drafted(drafter.job, after)
  require 0 <= at < after.size

  claim sum_at(drafter, after, at) == sum_at(drafter, before, at)

  slot = slots_of(before)[at]
  if line_at(drafter, slot) is some(line) {
    tally = line.amount.tally
    prove every index, entry in after { tally.weight(entry) == tally.weight(before[index]) } by {
      if entry.slot is :balancing(_, _, _) { balancing_adds_nothing(drafter, slot, line, entry) }
    }

    prove tally.weights(after) == tally.weights(before)
  }
}

proof fn all_are_done(drafter: Drafter, before: [Entry], after: [Entry]) {
  require can_balance(drafter, before),
    differ_in_balancing(before, after),
    are_drafted(drafter.job, after)
  require every at in 0..after.size { is_done(drafter, after[at], before, at) }

  claim has_balanced(drafter, after)
  claim do_amounts_fit(drafter, after, after.size) == do_amounts_fit(drafter, before, before.size)

  prove every at in 0..after.size {
    sum_at(drafter, after, at) == sum_at(drafter, before, at) and after[at].slot == before[at].slot
  } by {
    sum_is_kept(drafter, before, after, at)
  }
}

proof fn amount_is_as_declared(drafter: Drafter, nested: [Entry], at: Int, line: Balancer) {
  require has_balanced(drafter, nested), 0 <= at < nested.size
  require identical(line_at(drafter, nested[at].slot), some(line))

  spec layout = drafter.job.file.listed()[line.amount.layout]

  claim line.is_for(layout, drafter.job.file)
    and drafter.job.layout_at(nested[at].slot) == some(layout)
  claim drafter.job.number_at(layout, line.amount.field, nested, at)
    == amount_for(line, sum_at(drafter, nested, at))

  line_is_as_declared(drafter, nested[at].slot, line)
  tallies.weights_are_shares(
    drafter.job,
    line.amount.tally,
    measure_in(layout, line.amount.field),
    :own_lines,
    line.amount.picture.places,
    nested,
  )
}

// Whether each amount that's written fits its field, as the declaration has it.
internal spec fn amounts_fit(job: Job, nested: [Entry]) -> Bool {
  every at, entry in nested {
    if entry.slot is :balancing(_, _, _) and job.layout_of(entry) is some(layout) {
      every field in layout.fields {
        not is_amount(field) or fits_number(field, job.number_at(layout, field, nested, at))
      }
    } else {
      true
    }
  }
}

internal proof fn amounts_are_as_promised(drafter: Drafter, nested: [Entry]) {
  require has_balanced(drafter, nested)

  spec job = drafter.job

  claim job.is_balanced(nested)
  claim do_amounts_fit(drafter, nested, nested.size) == amounts_fit(job, nested)

  prove every at, entry in nested {
    if entry.slot is :balancing(_, _, _) {
      line_at(drafter, entry.slot) is some(line)
        and job.layout_at(entry.slot) is some(layout)
        and layout.fields.has(line.amount.field)
        and is_amount(line.amount.field)
        and (every field in layout.fields { not is_amount(field) or field == line.amount.field })
        and job.number_at(layout, line.amount.field, nested, at)
          == amount_for(line, sum_at(drafter, nested, at))
    }
  } by {
    if line_at(drafter, entry.slot) is some(line) {
      amount_is_as_declared(drafter, nested, at, line)
    }
  }
}

// Only a balancing line has an amount, and it reads no field that's filled in later.
internal proof fn amount_is_on_its_line(job: Job, slot: Slot, layout: Layout, field: Field) {
  require job.file.is_sound(), job.exists(slot), job.layout_at(slot) == some(layout)
  require layout.fields.has(field), is_amount(field)

  spec details = details_in(job.file, job.reach_at(layout, field, slot))

  claim slot is :balancing(_, _, _)
  claim field.picture is :number(picture)
    and tallies.can_measure(details, measure_in(layout, field), picture.places)

  level = job.level_at(slot)
  layouts.edges_are_listed(job.file, level)
  layouts.balancing_is_listed(job.file, level)
  prove job.file.listed().has(layout)
  unfold job.file.can_compute(layout, field)
}

proof fn amount_is_kept(
  job: Job,
  before: [Entry],
  after: [Entry],
  at: Int,
  layout: Layout,
  field: Field,
) {
  require job.file.is_sound(),
    have_same_shares(job, before, after),
    are_drafted(job, before),
    are_drafted(job, after)
  require 0 <= at < after.size,
    job.exists(after[at].slot),
    job.layout_at(after[at].slot) == some(layout)
  require layout.fields.has(field), is_amount(field)

  spec slot = after[at].slot
  spec due = job.number_at(layout, field, before, at)

  claim slot is :balancing(_, _, _) and before[at].slot == slot
  claim job.number_at(layout, field, after, at) == due
  claim field.picture is :number(picture)
    and promises.has_places(
      details_in(job.file, job.reach_at(layout, field, slot)),
      measure_in(layout, field),
      picture.places,
    )
  claim has_amount(after[at], field, due) == has_amount(before[at], field, due)

  amount_is_on_its_line(job, slot, layout, field)
}

// Filling in the other fields leaves the amounts as they were.
internal proof fn amounts_are_kept(job: Job, before: [Entry], after: [Entry]) {
  require job.file.is_sound(), job.is_outline(slots_of(before)), job.is_balanced(before)
  require have_same_shares(job, before, after), are_drafted(job, before), are_drafted(job, after)

  claim job.is_balanced(after)
  claim if amounts_fit(job, before) and computing.has_right_tallies(job, after) {
    job.has_right_numbers(after)
  }

  entries.outline_is_nested(job, slots_of(before), 0)
  prove every at, entry in after {
    entry.slot == before[at].slot
      and if job.layout_at(entry.slot) is some(layout) {
        every field in layout.fields {
          not is_amount(field)
            or entry.slot is :balancing(_, _, _)
              and has_amount(entry, field, job.number_at(layout, field, after, at))
              and (entry.row is none
                or not amounts_fit(job, before)
                or job.shows_number(layout, field, after, at))
        }
      } else {
        true
      }
  } by {
    if job.layout_at(entry.slot) is some(layout) {
      prove every field in layout.fields {
        if is_amount(field) {
          entry.slot is :balancing(_, _, _)
            and has_amount(entry, field, job.number_at(layout, field, after, at))
            and (entry.row is none
              or not amounts_fit(job, before)
              or job.shows_number(layout, field, after, at))
        }
      } by {
        amount_is_kept(job, before, after, at, layout, field)
      }
    }
  }
}
