// Writes each group's balancing lines, from the rows of its records.
part proofs/amounts

import ./computing { have_same_shares }
import ./drafting { Drafter, are_drafted, is_drafted, is_row_of_group }
import ./entries { Entry, Slot, have_their_shapes, slots_of }
import ./layouts { Field, Layout, Reach }
import ./promises {
  Job, columns, details_in, fits_number, group_end, group_start, has_amount, is_amount, measure_in,
  place_of_group, units_in,
}
import ./numbers
import ./reading { is_printable, number_in }
import ./results { Misfit }
import ./rows { Row }
import ./schema { Balancer, Computed }
import ./tallies

// A balancing line, and the misfits that it has if it's written.
internal data Draft { row: Row, misfits: List<Misfit> }

// Gives each balancing line its row, unless its amount is zero.
internal fn draft_all(drafter: Drafter, edit nested: [Entry], edit misfits: List<Misfit>) {
  spec is_ready = can_balance(drafter, old nested)

  claim if have_their_shapes(old nested, drafter.schema.layouts) {
    have_their_shapes(nested, drafter.schema.layouts)
  }

  claim (old misfits).is_prefix_of(misfits) and differ_in_balancing(old nested, nested)
  claim if is_ready and (misfits.is_empty() or drafter.job.has_good_values()) {
    has_balanced(drafter, nested)
      and (misfits.size == old misfits.size) == do_amounts_fit(drafter, nested, nested.size)
  }

  for at in 0..nested.size {
    invariant (old misfits).is_prefix_of(misfits) and differ_in_balancing(old nested, nested)
    invariant nested[at..] == (old nested)[at..]

    invariant if is_ready and (misfits.is_empty() or drafter.job.has_good_values()) {
      are_drafted(drafter.job, nested)
        and (every done in 0..at { is_done(drafter, nested[done], old nested, done) })
        and (misfits.size == old misfits.size) == do_amounts_fit(drafter, old nested, at)
    }

    :balancing(level, first_record, index) = nested[at].slot else continue
    line = drafter.schema.balancing[level][index]
    (start, end) = entries.group_around(nested, level, at)
    sum = line.amount.tally.of_entries(nested[start..end])
    proof if is_ready and are_drafted(drafter.job, nested) {
      sum_is_kept(drafter, old nested, nested, at)
    }

    prove if is_ready and are_drafted(drafter.job, nested) {
      sum == sum_at(drafter, old nested, at)
    }

    draft_line(drafter, line, first_record, sum, edit nested[at], edit misfits)
  }

  proof if is_ready and (misfits.is_empty() or drafter.job.has_good_values()) {
    all_are_done(drafter, old nested, nested)
  }
}

fn draft_line(
  drafter: Drafter,
  line: Balancer,
  first_record: Size?,
  sum: i128,
  edit entry: Entry,
  edit misfits: List<Misfit>,
) {
  spec is_ready = drafter.is_ready()
    and drafter.job.exists(old entry.slot)
    and identical(line_at(drafter, old entry.slot), some(line))
    and (old entry).row is none
    and (old entry).slot is :balancing(_, first, _)
    and first == first_record

  claim (old misfits).is_prefix_of(misfits) and entry.slot == old entry.slot
  claim if (old entry).has_its_shape(drafter.schema.layouts) {
    entry.has_its_shape(drafter.schema.layouts)
  }

  claim if is_ready { entry.row == row_at(drafter, entry.slot, sum) }
  claim if is_ready and (misfits.is_empty() or drafter.job.fits_at(entry.slot)) {
    is_drafted(drafter.job, entry)
      and has_amount(entry, line.amount.field, amount_for(line, sum))
      and (misfits.size == old misfits.size) == takes(line, sum)
  }

  blank = draft_blank(drafter, line, first_record)
  proof if is_ready { line_is_as_declared(drafter, entry.slot, line) }
  draft = blank.with_sum(line, sum) else return
  proof if is_ready and blank.misfits.is_empty() {
    amount_reads_back(drafter, entry.slot, line, blank, draft, amount_for(line, sum))
  }

  misfits.extend(draft.misfits)
  entry.row = draft.row
}

// Returns the line of the group that starts with this record, with no amount yet.
internal fn draft_blank(drafter: Drafter, line: Balancer, first_record: Size?) -> Draft {
  spec layout = drafter.schema.layouts[line.amount.layout]

  claim result.row.layout == line.amount.layout and result.row.has_its_shape(drafter.schema.layouts)
  claim if drafter.is_ready() and result.misfits.is_empty() {
    is_row_of_group(drafter.job, result.row, layout, first_record)
  }

  claim if drafter.is_ready() and drafter.job.fits_in(layout, place_of_group(first_record)) {
    result.misfits.is_empty()
  }

  var misfits = List<Misfit>()
  row = drafter.draft_for_group(line.amount.layout, first_record, edit misfits)
  Draft { row, misfits }
}

// Returns the line for records that add up to `sum`, or none if it's left out. An amount that
// doesn't fit stays blank, and so is added to no total.
internal fn Draft.with_sum(self, line: Balancer, sum: i128) -> Draft? {
  claim (result is none) == (sum == 0)
  claim if result is some(draft) { is_with_amount(draft, self, line, amount_for(line, sum)) }

  if sum == 0 { return none }

  var draft = copy self
  Computed { field, picture, layout_name, .. } = line.amount
  amount = if field.is_reversed() { -sum } else { sum }
  bytes = picture.encode(amount, field.width()) catch reason {
    draft.misfits.push(Misfit { place: @row.place, layout: layout_name, field: field.name, reason })
    return draft
  }

  draft.row.put(field, bytes)
  draft.row.units[line.amount_index] = amount
  draft
}
