// What can be wrong with a job: a value that's missing, has no place or doesn't fit, or an
// overflow.
part of promises

internal spec fn Job.has_good_values(self) -> Bool {
  @has_good_names()
    and (every slot: Slot { not @exists(slot) or @fits_at(slot) })
    and if @file.blocks is some(blocks) { @fits_in(blocks.filler, :file) } else { true }
}

// Whether each line has a layout, each record has its keys, and each value is given once, where a
// field or a key takes it.
internal spec fn Job.has_good_names(self) -> Bool {
  are_file_values(@file, @values)
    and every record in @records { has_good_lines(@file, record.details) }
}

internal spec fn are_file_values(file: FileLayout, values: [(Text, Value)]) -> Bool {
  values.all_distinct(pair => pair.0) and every pair in values { file.values.has(pair.0) }
}

internal spec fn has_good_lines(file: FileLayout, details: [Detail]) -> Bool {
  every line, detail in details { is_good_line(file, detail, line) }
}

internal spec fn is_good_line(file: FileLayout, detail: Detail, line: Int) -> Bool {
  index = find_detail(file, detail.layout) else return false
  layout = file.details[index]
  if line == 0 and not gives_keys(file, detail) { return false }
  detail.values.all_distinct(pair => pair.0) and every pair in detail.values {
    is_own_value(file, layout, pair.0) or line == 0 and is_key(file, pair.0)
  }
}

internal spec fn gives_keys(file: FileLayout, detail: Detail) -> Bool {
  every name: Text {
    not is_required_key(file, name) or value_in(detail.values, name) is not none
  }
}

internal spec fn Job.fits_at(self, slot: Slot) -> Bool {
  layout = @layout_at(slot) else return true
  @fits_in(layout, place_of(slot))
}

internal spec fn Job.fits_in(self, layout: Layout, place: Place) -> Bool {
  every field in layout.fields { fits_field(field, @value_at(place, field.name)) }
}

internal spec fn fits_field(field: Field, given: Value?) -> Bool {
  width = field.last - field.first + 1
  match field.source {
    :fixed(value) => pictures.fits(field.picture, width, value)
    :supplied => given is some(value) and pictures.fits(field.picture, width, value)
    :optional(_) => if given is some(value) {
      pictures.fits(field.picture, width, value)
    } else {
      true
    }
    :summary(_) | :hash(_) | :sequence(_) | :block_count | :balance(_) => true
  }
}

internal spec fn Job.do_numbers_fit(self, entries: [Entry]) -> Bool {
  every at, entry in entries {
    if @layout_of(entry) is some(layout) {
      every field in layout.fields {
        is_given(field) or fits_number(field, @number_at(layout, field, entries, at))
      }
    } else {
      true
    }
  }
}

internal spec fn fits_number(field: Field, number: Int) -> Bool {
  field.picture is :number(picture) and numbers.fits(number, field.last - field.first + 1, picture)
}

// Whether no count, total, amount or sequence is too much for a group that could have been split.
internal spec fn Job.is_split_in_time(self, entries: [Entry]) -> Bool {
  every at in 0..entries.size {
    @has_room_on_line(entries, at) and @has_room_in_limits(entries, at)
  }
}

internal spec fn Job.has_room_on_line(self, entries: [Entry], at: Int) -> Bool {
  require 0 <= at < entries.size

  slot = entries[at].slot
  layout = @layout_of(entries[at]) else return true
  every field in layout.fields {
    is_given(field)
      or not @can_split(slots_of(entries), level_covered(@file, layout, field, @level_at(slot)), at)
      or not calls_for_split(field, @number_at(layout, field, entries, at))
  }
}

// A hash total never does, and nor does a negative sequence, or a negative total that has no sign.
internal spec fn calls_for_split(field: Field, number: Int) -> Bool {
  :number(picture) = field.picture else return false
  if field.source is :hash(_) { return false }
  if number < 0 and (picture.sign is :unsigned or field.source is :sequence(_)) { return false }
  not fits_number(field, number)
}

internal spec fn Job.has_room_in_limits(self, entries: [Entry], at: Int) -> Bool {
  require 0 <= at < entries.size

  slots = slots_of(entries)
  :opening(level, _) = slots[at] else return true
  not @can_split(slots, level, at)
    or every limit in limits_at(@file, level) { @has_room_in_limit(limit, level, entries, at) }
}

// The same for one limit, and the group that opens at `at`.
internal spec fn Job.has_room_in_limit(
  self,
  limit: Limit,
  level: Size,
  entries: [Entry],
  at: Int,
) -> Bool {
  require 0 <= at < entries.size

  most = most_units(@file, limit, level) else return false
  end = group_end(slots_of(entries), level, at)
  -most <= @shares(limit.measure, :level(level), entries)[at..end].sum() <= most
    and (limit.measure.field is none
      or -most <= @own_shares(limit.measure, entries)[at..end].sum() <= most)
}

// Whether a group at `level` could have been split, because it has more than one record.
internal spec fn Job.can_split(self, slots: [Slot], level: Int, at: Int) -> Bool {
  require 0 <= at < slots.size

  1 <= level < @record_level()
    and @records_in(slots[group_start(slots, level, at)..group_end(slots, level, at)]) > 1
}

internal spec fn Job.records_in(self, slots: [Slot]) -> Int {
  slots.count(slot => slot.opens(@record_level()))
}
