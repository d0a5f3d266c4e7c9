// What it means for a Schema to say the same as its declaration.
part of schema

internal spec fn Schema.is_faithful(self) -> Bool {
  file = @declared
  file.is_sound()
    and @layouts == file.listed()
    and are_shared_names(file, @file_values, @keys)
    and are_required_keys(@required_keys, file)
    and finds_details(@details, file, file.details)
    and are_levels_of(@levels, file, @layouts)
    and are_balancers_of(@balancing, file)
    and are_computed_fields(@computed, file, @layouts)
    and are_ceilings(@ceilings, file, file.groups.size + 2)
    and are_bounds_for(@unmerged, @computed, @ceilings, @levels)
    and are_merged(@bounds.all, @unmerged)
    and (every lines in @balancing {
      every line in lines { line.amount.is_bounded(@unmerged, @levels) }
    })
    and @line_ending == file.line_ending
    and if file.blocks is some(blocks) {
      @block_lines == blocks.lines
        and @filler is some(at)
        and @layouts.get(at) == some(blocks.filler)
    } else {
      @block_lines == 1 and @filler is none
    }
}

internal spec fn are_shared_names(
  file: FileLayout,
  file_values: Set<Text>,
  keys: Set<Text>,
) -> Bool {
  every name: Text {
    file_values.has(name) == file.values.has(name) and keys.has(name) == is_key(file, name)
  }
}

internal spec fn are_required_keys(names: [Text], file: FileLayout) -> Bool {
  every name: Text { names.has(name) == is_required_key(file, name) }
}

internal spec fn finds_details(
  details: Map<Text, DetailLayout>,
  file: FileLayout,
  layouts: [Layout],
) -> Bool {
  every name: Text {
    found = layouts.find_where(layout => layout.name == name)
    if details.get(name) is some(kind) {
      found == some(kind.layout) and kind.layout < layouts.size and every value: Text {
        kind.own_values.has(value) == is_own_value(file, layouts[kind.layout], value)
      }
    } else {
      found is none
    }
  }
}

internal spec fn are_levels_of(levels: [Level], file: FileLayout, layouts: [Layout]) -> Bool {
  levels.size == file.groups.size + 2
    and (every depth, group in file.groups { levels[depth + 1].keys == group.keys })
    and every at, level in levels {
      is_edge(level.header, header_at(file, at), file, layouts)
        and is_edge(level.trailer, trailer_at(file, at), file, layouts)
    }
}

spec fn is_edge(index: Size?, edge: Layout?, file: FileLayout, layouts: [Layout]) -> Bool {
  at = index else return edge is none
  file.listed_details().size <= at < layouts.size and edge == some(layouts[at])
}

internal spec fn are_balancers_of(balancing: [List<Balancer>], file: FileLayout) -> Bool {
  balancing.size == file.groups.size + 2 and every level, lines in balancing {
    lines.size == balancing_at(file, level).size
      and every index, line in lines { line.is_for(balancing_at(file, level)[index], file) }
  }
}

internal spec fn Balancer.is_for(self, layout: Layout, file: FileLayout) -> Bool {
  @amount.is_declared_in(file)
    and @amount.layout < file.listed_details().size
    and file.listed().get(@amount.layout) == some(layout)
    and layout.fields.get(@amount_index) == some(@amount.field)
    and is_amount(@amount.field)
    and layout.has_one_amount()
}

// Whether the list has just the computed fields of these layouts, which are the file's first ones,
// apart from their amounts.
internal spec fn are_computed_fields(all: [Computed], file: FileLayout, layouts: [Layout]) -> Bool {
  (every computed in all {
    computed.is_declared_in(file) and not is_amount(computed.field)
  }) and every index, layout in layouts { includes(all, index, layout.fields) }
}

internal spec fn includes(all: [Computed], layout: Int, fields: [Field]) -> Bool {
  every field in fields {
    not field.is_filled_in_later()
      or any computed in all { computed.layout == layout and computed.field == field }
  }
}

internal spec fn Computed.is_declared_in(self, file: FileLayout) -> Bool {
  layout = file.listed().get(@layout) else return false
  @level < file.groups.size + 2
    and layout.fields.has(@field)
    and not is_given(@field)
    and @is_worked_out_from(layout, file)
}

internal spec fn Computed.is_worked_out_from(self, layout: Layout, file: FileLayout) -> Bool {
  opaque

  reach = reach_of(file, layout, @field, @level)
  @field.picture == Picture.number(@picture)
    and can_measure(details_in(file, reach), measure_in(layout, @field), @picture.places)
    and @tally.is_for(measure_in(layout, @field), reach, file)
    and every level in 0..file.groups.size + 2 {
      not file.has_at(level, layout)
        or @level == level_covered(file, layout, @field, level) and @level <= level
    }
}

// Whether each ceiling is a declared limit, and each limit outside this level has one.
internal spec fn are_ceilings(all: [Ceiling], file: FileLayout, level: Int) -> Bool {
  (every ceiling in all { ceiling.is_declared_in(file) })
    and every outer in 0..level { enforces(all, limits_at(file, outer), outer, file) }
}

internal spec fn enforces(all: [Ceiling], limits: [Limit], level: Int, file: FileLayout) -> Bool {
  every limit in limits {
    any ceiling in all { ceiling.level == level and ceiling.is_for(limit, file) }
  }
}

internal spec fn Ceiling.is_declared_in(self, file: FileLayout) -> Bool {
  @level < file.groups.size + 2 and any limit in limits_at(file, @level) { @is_for(limit, file) }
}

internal spec fn Ceiling.is_for(self, limit: Limit, file: FileLayout) -> Bool {
  opaque

  details = details_in(file, :level(@level))
  reaches = limit.reaches(@level)
  most_units(file, limit, @level) == some(@units)
    and places_measured(details, limit.measure) is some(places)
    and can_measure(details, limit.measure, places)
    and @tallies.size == reaches.size
    and every at, tally in @tallies { tally.is_for(limit.measure, reaches[at], file) }
}

internal spec fn Ceiling.has_bounds(self, bounds: [Bound], levels: [Level]) -> Bool {
  every tally in @tallies {
    any bound in bounds { @has_bound(tally, bound, levels) }
  }
}

// Whether the bound is the range that the limit allows one of its tallies.
internal spec fn Ceiling.has_bound(self, tally: Tally, bound: Bound, levels: [Level]) -> Bool {
  is_meter_of(bound.meter, tally, @level, levels) and bound.low == -@units and bound.high == @units
}

// Whether every field and limit that can start a new group has a bound.
internal spec fn are_bounds_for(
  bounds: [Bound],
  computed: [Computed],
  ceilings: [Ceiling],
  levels: [Level],
) -> Bool {
  (every bound in bounds { bound.meter.level >= 1 })
    and (every ceiling in ceilings {
      not 1 <= ceiling.level < levels.size - 1 or ceiling.has_bounds(bounds, levels)
    })
    and every field in computed { field.is_bounded(bounds, levels) }
}

// Whether a group that's within the merged bounds is within each of the others.
internal spec fn are_merged(merged_bounds: [Bound], bounds: [Bound]) -> Bool {
  (every tighter in merged_bounds {
    any bound in bounds { bound.meter.level == tighter.meter.level }
  })
    and every bound in bounds {
      any tighter in merged_bounds { tighter.implies(bound) }
    }
}

internal spec fn Computed.is_bounded(self, bounds: [Bound], levels: [Level]) -> Bool {
  not 1 <= @level < levels.size - 1
    or @field.source is :hash(_)
    or any bound in bounds { @has_bound(bound, levels) }
}

// Whether the bound is the range that the field has room for.
internal spec fn Computed.has_bound(self, bound: Bound, levels: [Level]) -> Bool {
  skipped = if @field.source is :sequence(sequence) { sequence.start - 1 } else { 0 }
  is_reversed = @field.source is :balance(balance) and balance.is_reversed
  (low, high) = if is_reversed { (-bound.high, -bound.low) } else { (bound.low, bound.high) }
  is_meter_of(bound.meter, @tally, @level, levels)
    and high == @capacity(false) - skipped
    and (@picture.sign is :unsigned or low == -@capacity(true))
}

internal spec fn Computed.capacity(self, is_negative: Bool) -> Int {
  numbers.largest_shown(@field.last - @field.first + 1, @picture, is_negative)
}

spec fn is_meter_of(meter: Meter, tally: Tally, level: Size, levels: [Level]) -> Bool {
  meter.level == level
    and identical(meter.tally, tally)
    and are_overheads(meter.overheads, tally, levels)
}

internal spec fn are_overheads(overheads: [Int], tally: Tally, levels: [Level]) -> Bool {
  overheads.size == levels.size and every at, level in levels {
    overheads[at]
      == (overheads.get(at + 1) else 0)
        + tally.opening_weight(at, level.header)
        + tally.edge_weight(level.trailer)
  }
}
