// Which balancing lines are written, and which counts and totals take them in.
part of promises

// Whether each balancing line has its amount, and is left out just when that's zero.
internal spec fn Job.is_balanced(self, entries: [Entry]) -> Bool {
  every at, entry in entries {
    entry.slot is not :balancing(_, _, _) or @balances(entry, entries, at)
  }
}

internal spec fn Job.balances(self, entry: Entry, entries: [Entry], at: Int) -> Bool {
  require 0 <= at < entries.size

  layout = @layout_at(entries[at].slot) else return false
  layout.fields.any(is_amount) and every field in layout.fields {
    not is_amount(field) or has_amount(entry, field, @number_at(layout, field, entries, at))
  }
}

// An amount that doesn't fit counts as 0. That's only in a file that's refused.
internal spec fn has_amount(entry: Entry, field: Field, due: Int) -> Bool {
  row = entry.row else return due == 0
  due != 0
    and units_in(field, columns(row.bytes, field)) == if fits_number(field, due) { due } else { 0 }
}

internal spec fn is_amount(field: Field) -> Bool { field.source is :balance(_) }

internal spec fn is_balancing(file: FileLayout, layout: Layout) -> Bool {
  any level in 0..file.groups.size + 1 { balancing_at(file, level).has(layout) }
}

// The lines that a computed field can take in, if it covers the groups at `level`.
internal spec fn reach_of(file: FileLayout, layout: Layout, field: Field, level: Size) -> Reach {
  if is_amount(field) { return :own_lines }
  if is_for_own_line(file, layout, field) { :line(layout.name) } else { :level(level) }
}

// Whether a field covers just the balancing line that it's on, which is the only line of that
// layout in its group.
internal spec fn is_for_own_line(file: FileLayout, layout: Layout, field: Field) -> Bool {
  is_balancing(file, layout)
    and (field.source is :summary(_) | :hash(_)
      or field.source is :sequence(sequence) and sequence.within is :record)
}

internal spec fn reaches(file: FileLayout, reach: Reach, layout: Layout) -> Bool {
  match reach {
    :level(level) => every outer in 0..level { not balancing_at(file, outer).has(layout) }
    :own_lines => not is_balancing(file, layout)
    :line(name) => layout.name == name
  }
}

// The layouts whose fields a count or a total may read.
internal spec fn details_in(file: FileLayout, reach: Reach) -> [Layout] {
  file.details + file.listed_balancing().filter(layout => reaches(file, reach, layout))
}
