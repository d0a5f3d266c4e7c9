// What the computed fields show and the limits allow, going by the text of the lines.
part of promises

internal spec fn Job.has_right_numbers(self, entries: [Entry]) -> Bool {
  every at, entry in entries {
    if @layout_of(entry) is some(layout) {
      every field in layout.fields { is_given(field) or @shows_number(layout, field, entries, at) }
    } else {
      true
    }
  }
}

// Whether a computed field reads as what's due, with the decimal places of what it adds up.
internal spec fn Job.shows_number(
  self,
  layout: Layout,
  field: Field,
  entries: [Entry],
  at: Int,
) -> Bool {
  require 0 <= at < entries.size

  row = entries[at].row else return false
  :number(picture) = field.picture else return false
  reach = @reach_at(layout, field, entries[at].slot)
  has_places(details_in(@file, reach), measure_in(layout, field), picture.places)
    and number_in(columns(row.bytes, field), picture)
      == some(@number_at(layout, field, entries, at))
}

internal spec fn Job.number_at(
  self,
  layout: Layout,
  field: Field,
  entries: [Entry],
  at: Int,
) -> Int {
  require 0 <= at < entries.size

  slot = entries[at].slot
  level = level_covered(@file, layout, field, @level_at(slot))
  shares = @shares(measure_in(layout, field), @reach_at(layout, field, slot), entries)
  number_due(field, shares, slots_of(entries), level, at, @file.blocks?.lines else 1)
}

internal spec fn Job.reach_at(self, layout: Layout, field: Field, slot: Slot) -> Reach {
  reach_of(@file, layout, field, level_covered(@file, layout, field, @level_at(slot)))
}

// What a computed field has to show at `at`, if it covers the groups at `level`.
internal spec fn number_due(
  field: Field,
  shares: [Int],
  slots: [Slot],
  level: Int,
  at: Int,
  block_lines: Int,
) -> Int {
  opaque

  if not 0 <= at < slots.size or shares.size != slots.size { return 0 }
  start = group_start(slots, level, at)
  if field.source is :sequence(sequence) { return sequence.start - 1 + shares[start..at + 1].sum() }
  sum = shares[start..group_end(slots, level, at)].sum()
  if field.source is :balance(balance) {
    return if balance.is_reversed { -sum } else { sum }
  }

  summary_of(field, sum, block_lines)
}

// No sum comes near 38 digits. A negative one is left as it is, so no hash total can show it.
internal spec fn summary_of(field: Field, sum: Int, block_lines: Int) -> Int {
  match field.source {
    :hash(_) if sum >= 0 and field.picture is :number(picture) =>
      sum % pow10(min(field.last - field.first + 1 - Int(picture.mark is not :implied), 38))
    :block_count if block_lines >= 1 => (sum + block_lines - 1) / block_lines
    else => sum
  }
}

// The level of the groups that a computed field covers, if its line is directly in one at `level`.
internal spec fn level_covered(
  file: FileLayout,
  layout: Layout,
  field: Field,
  level: Size,
) -> Size {
  if field.source is :block_count { return 0 }
  if is_for_own_line(file, layout, field) { return level }
  :sequence(sequence) = field.source else return level
  match sequence.within {
    :file => 0
    :group(name) => 1 + (file.groups.find_where(group => group.name == name) else -1)
    :record => file.groups.size + 1
  }
}

internal spec fn measure_in(layout: Layout, field: Field) -> Measure {
  match field.source {
    :summary(measure) | :hash(measure) => measure
    :sequence(sequence) => Measure { of: sequence.of else :named([layout.name]) }
    :balance(balance) => Measure { of: balance.of, field: balance.field }
    else => Measure { of: :lines }
  }
}

internal spec fn Job.shares(self, measure: Measure, reach: Reach, entries: [Entry]) -> [Int] {
  entries.map(entry => @share(measure, reach, entry))
}

internal spec fn Job.share(self, measure: Measure, reach: Reach, entry: Entry) -> Int {
  opaque

  as_group = Int(entry.slot is :opening(level, _) and counts_groups(@file, measure, level))
  layout = @layout_at(entry.slot) else return as_group
  row = entry.row else return as_group
  if not reaches(@file, reach, layout) { return as_group }
  as_group + line_share(measure, layout, entry.slot.is_detail(), row.bytes)
}

internal spec fn counts_groups(file: FileLayout, measure: Measure, level: Int) -> Bool {
  measure.field is none
    and measure.of is :named(names)
    and file.groups.get(level - 1) is some(group)
    and names.has(group.name)
}

internal spec fn line_share(measure: Measure, layout: Layout, is_detail: Bool, text: [u8]) -> Int {
  if not covers(measure, layout, is_detail) { return 0 }
  if measure.of is :having(name, texts) and field_named(layout, name) is some(field) {
    if not any wanted in texts { wanted.bytes == columns(text, field) } { return 0 }
  }

  name = measure.field else return 1
  addend = field_named(layout, name) else return 0
  units_in(addend, columns(text, addend))
}

// Whether a measure takes in a layout's lines, or those of them that meet its condition.
internal spec fn covers(measure: Measure, layout: Layout, is_detail: Bool) -> Bool {
  is_selected = match measure.of {
    :details => is_detail
    :lines => true
    :named(names) => names.has(layout.name)
    :having(name, _) => is_detail and field_named(layout, name) is not none
  }

  name = measure.field else return is_selected
  is_selected and is_detail and field_named(layout, name) is not none
}

// Whether all that a measure adds up are supplied numbers, fixed ones or amounts, with this many
// decimal places.
internal spec fn has_places(details: [Layout], measure: Measure, places: Int) -> Bool {
  name = measure.field else return places == 0
  every layout in details {
    not covers(measure, layout, true) or places_in(layout, name) == some(places)
  }
}

internal spec fn places_in(layout: Layout, name: Str) -> Int? {
  field = try field_named(layout, name)
  if can_be_added(field) and field.picture is :number(picture) { picture.places } else { none }
}

internal spec fn can_be_added(field: Field) -> Bool { is_given(field) or is_amount(field) }

internal spec fn Job.is_within_limits(self, entries: [Entry]) -> Bool {
  every level in 0..@record_level() + 1 {
    every limit in limits_at(@file, level) { @keeps_limit(limit, level, entries) }
  }
}

internal spec fn Job.keeps_limit(self, limit: Limit, level: Size, entries: [Entry]) -> Bool {
  most = most_units(@file, limit, level) else return false
  slots = slots_of(entries)
  are_sums_within(-most, most, @shares(limit.measure, :level(level), entries), slots, level)
    and (limit.measure.field is none
      or are_sums_within(-most, most, @own_shares(limit.measure, entries), slots, level))
}

// What the caller's own lines add to a total. Nothing that the writer adds can cancel these.
internal spec fn Job.own_shares(self, measure: Measure, entries: [Entry]) -> [Int] {
  entries.map(entry => @own_share(measure, entry))
}

internal spec fn Job.own_share(self, measure: Measure, entry: Entry) -> Int {
  opaque

  if entry.slot is not :detail(_, _) { return 0 }
  layout = @layout_at(entry.slot) else return 0
  row = entry.row else return 0
  line_share(measure, layout, true, row.bytes)
}

// Whether each group at `level` has a sum in this range.
internal spec fn are_sums_within(
  low: Int,
  high: Int,
  shares: [Int],
  slots: [Slot],
  level: Int,
) -> Bool {
  shares.size == slots.size and every at, slot in slots {
    not slot.opens(level) or low <= shares[at..group_end(slots, level, at)].sum() <= high
  }
}

// A limit without its decimal point, once it has the decimal places of what it measures.
internal spec fn most_units(file: FileLayout, limit: Limit, level: Size) -> Int? {
  :number(most) = limit.most else return none
  places = try places_measured(details_in(file, :level(level)), limit.measure)
  if places < most.places { none } else { most.units * Int(10).power(places - most.places) }
}

internal spec fn places_measured(details: [Layout], measure: Measure) -> Int? {
  name = measure.field else return 0
  first = try details.find_where(layout => covers(measure, layout, true))
  places_in(details[first], name)
}
