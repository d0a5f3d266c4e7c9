// Writes each group's balancing lines, from the rows of its records.
import ./drafting
import ./entries { Entry }
import ./records { Record }
import ./results { Misfit }
import ./rows { Row, Values }
import ./schema { Balancer, Computed, Schema }

// All that a balancing line's fields can show, apart from its sums.
internal data Drafter { schema: read Schema, records: [Record], file_values: read Values }

// A balancing line, and the misfits that it has if it's written.
internal data Draft { row: Row, misfits: List<Misfit> }

// Gives each balancing line its row, unless its amount is zero.
internal fn Drafter.draft_all(self, edit nested: [Entry], edit misfits: List<Misfit>) {
  for at in 0..nested.size {
    :balancing(level, first_record, index) = nested[at].mark else continue
    line = @schema.balancing[level][index]
    (start, end) = entries.group_around(nested, level, at)
    sum = line.amount.tally.of_entries(nested[start..end])
    draft = @blank(line, first_record).with_sum(line, sum) else continue
    misfits.extend(draft.misfits)
    nested[at].row = draft.row
  }
}

// Returns the line of the group that starts with this record, with no amount yet.
internal fn Drafter.blank(self, line: Balancer, first_record: Size?) -> Draft {
  var misfits = List<Misfit>()
  row = drafting.draft_for_group(
    @schema,
    line.amount.layout,
    first_record,
    @records,
    @file_values,
    edit misfits,
  )

  Draft { row, misfits }
}

// Returns the line for records that add up to `sum`, or none if it's left out. An amount that
// doesn't fit stays blank, and so is added to no total.
internal fn Draft.with_sum(self, line: Balancer, sum: i128) -> Draft? {
  if sum == 0 { return none }

  var draft = copy self
  Computed { field, picture, layout_name, .. } = line.amount
  amount = if field.is_reversed() { -sum } else { sum }
  bytes = picture.encode(amount, field.width()) catch reason {
    draft.misfits.push(Misfit { place: @row.place, layout: layout_name, field: field.name, reason })
    return draft
  }

  draft.row.put(field, bytes)
  draft.row.units[line.amount_index] = amount
  draft
}
