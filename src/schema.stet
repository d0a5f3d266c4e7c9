// A checked declaration, in the form that writing needs.
part proofs/compiling

import ./batching { Bound, Bounds, Meter }
import ./checking
import ./layouts {
  Field, FileLayout, Layout, Limit, LineEnding, balancing_is_listed, edges_are_listed,
  have_distinct_names,
}
import ./numbers
import ./pictures { NumberPicture, Picture }
import ./promises {
  balancing_at, details_in, is_amount, reach_of, header_at, is_given, is_key, is_own_value,
  is_required_key, level_covered, limits_at, measure_in, most_units, places_measured, trailer_at,
}
import ./tallies { Tally, can_measure }
import ./values { Number }

internal data Schema {
  declared: ProofOnly<FileLayout>,
  layouts: List<Layout>,
  details: Map<Text, DetailLayout>,
  levels: List<Level>,
  balancing: List<List<Balancer>>,  // By level.
  computed: List<Computed>,
  ceilings: List<Ceiling>,
  bounds: Bounds,
  unmerged: ProofOnly<List<Bound>>,  // The same, with one for each field or limit.
  keys: Set<Text>,                   // Those of every level.
  required_keys: List<Text>,         // Those that no optional field shows, from the outside in.
  file_values: Set<Text>,
  block_lines: Int,  // It's 1 if the file has no blocks.
  filler: Size?,
  line_ending: LineEnding,
}

internal data DetailLayout {
  layout: Size,           // An index in the schema's layouts.
  own_values: Set<Text>,  // The fields that aren't keys or file values, and have to be supplied.
}

// A depth of nesting. The file is level 0, the declared groups follow, and a single record is the
// last level. `header` and `trailer` are indexes in the schema's layouts.
internal data Level { keys: List<Text>, header: Size?, trailer: Size? }

// A field that the writer works out, afresh for each group at `level`.
internal data Computed {
  layout: Size,
  layout_name: Text,
  field: Field,
  picture: NumberPicture,
  level: Size,
  tally: Tally,
}

// A balancing line. Its amount is the field at `amount_index` in its layout.
internal data Balancer { amount: Computed, amount_index: Size }

// A declared limit, with the names that a group beyond it is reported by.
internal data Ceiling {
  level: Size,
  tallies: List<Tally>,  // One for each of the limit's reaches.
  most: Number,
  units: i128,  // `most`, in the units that the tallies add up.
  group: Text,
  name: Text,
}

// The declaration must have no mistakes.
internal fn Schema.new(file: FileLayout) -> Schema {
  proved require file.is_sound()

  claim result.layouts == file.all_layouts()
  claim result.declared == file and result.is_faithful()

  layouts = file.all_layouts()
  file_values = Set.of(file.values)
  keys = Set.of(file.groups.flat_map(group => group.keys))

  details = detail_layouts(file, file_values, keys)
  levels = levels_of(file, layouts)
  balancing = balancers_of(file, layouts)
  computed = computed_fields(file)
  ceilings = ceilings_of(file)
  amounts = balancing.flat_map(lines => lines.map(line => line.amount))
  bounds = bounds_of(computed + amounts, ceilings, levels)

  Schema {
    declared: proof_only(file),
    layouts,
    details,
    levels,
    balancing,
    computed,
    ceilings,
    bounds: Bounds(merged(bounds), layouts.size),
    unmerged: proof_only(bounds),
    keys,
    required_keys: required_keys(file),
    file_values,
    block_lines: file.blocks?.lines else 1,
    filler: file.blocks.map(blocks => index_of(blocks.filler, layouts)),
    line_ending: file.line_ending,
  }
}

fn required_keys(file: FileLayout) -> List<Text> {
  claim are_required_keys(result, file)

  layouts = file.all_layouts()
  keys = file.groups.flat_map(group => group.keys)
  keys.filter(key => not layouts.any(layout => layout.has_optional(key)))
}

fn detail_layouts(
  file: FileLayout,
  file_values: Set<Text>,
  keys: Set<Text>,
) -> Map<Text, DetailLayout> {
  proved require have_distinct_names(file.details), are_shared_names(file, file_values, keys)

  claim finds_details(result, file, file.details)

  var details = Map<Text, DetailLayout>()
  for index, layout in file.details {
    invariant finds_details(details, file, file.details[..index])

    supplied = layout.fields.filter(field => field.is_supplied()).map(field => field.name)
    own_values = Set.of(supplied).difference(file_values).difference(keys)
    details[layout.name] = DetailLayout { layout: index, own_values }
  }

  details
}

fn levels_of(file: FileLayout, layouts: [Layout]) -> List<Level> {
  proved require layouts == file.listed(), have_distinct_names(layouts)

  claim are_levels_of(result, file, layouts)

  prove every level in 0..file.groups.size + 2 {
    file.lists(level, header_at(file, level)) and file.lists(level, trailer_at(file, level))
  } by {
    edges_are_listed(file, level)
  }

  file.levels().map(group => Level {
    keys: group.keys,
    header: group.header.map(header => index_of(header, layouts)),
    trailer: group.trailer.map(trailer => index_of(trailer, layouts)),
  })
}

fn balancers_of(file: FileLayout, layouts: [Layout]) -> List<List<Balancer>> {
  proved require file.is_sound(), layouts == file.listed()

  claim are_balancers_of(result, file)

  prove every level in 0..file.groups.size + 2 {
    every layout in balancing_at(file, level) { file.listed_balancing().has(layout) }
  } by {
    balancing_is_listed(file, level)
  }

  file.levels().map(group => group.balancing.map(layout => Balancer(layout, layouts, file)))
}

fn Balancer.new(layout: Layout, layouts: [Layout], file: FileLayout) -> Balancer {
  proved require file.is_sound(), layouts == file.listed(), file.listed_balancing().has(layout)

  claim result.is_for(layout, file)

  at = layout.fields.find_where(field => field.is_amount()) else panic("the line has an amount")
  amount = Computed(layout.fields[at], layout, index_of(layout, layouts), file)
  Balancer { amount, amount_index: at }
}

// The amounts aren't among these. They're written first, since totals can add them up.
fn computed_fields(file: FileLayout) -> List<Computed> {
  proved require file.is_sound()

  claim are_computed_fields(result, file, file.listed())

  var computed = List<Computed>()
  for index, layout in file.all_layouts() {
    for at, field in layout.fields {
      invariant are_computed_fields(computed, file, file.listed()[..index])
      invariant includes(computed, index, layout.fields[..at])

      if field.is_computed() and not field.is_amount() {
        computed.push(Computed(field, layout, index, file))
      }
    }
  }

  computed
}

fn Computed.new(field: Field, layout: Layout, index: Size, file: FileLayout) -> Computed {
  proved require have_distinct_names(file.listed()), file.can_compute(layout, field)

  claim result.layout == index
    and result.field == field
    and result.level < file.groups.size + 2
    and result.is_worked_out_from(layout, file)

  measure = layout.measure_of(field) else panic("a computed field measures something")
  :number(picture) = field.picture else panic("a computed field is a number")
  level = file.level_covered(layout, field) else panic("a sequence's group exists")
  Computed {
    layout: index,
    layout_name: layout.name,
    field,
    picture,
    level,
    tally: Tally(measure, file.reach_of(layout, field, level), file),
  }
}

fn ceilings_of(file: FileLayout) -> List<Ceiling> {
  claim are_ceilings(result, file, file.groups.size + 2)

  var ceilings = List<Ceiling>()
  for level, group in file.levels() {
    for at, limit in group.limits {
      invariant are_ceilings(ceilings, file, level)
        and enforces(ceilings, group.limits[..at], level, file)

      ceilings.push(Ceiling(limit, level, group.name, file))
    }
  }

  ceilings
}

fn Ceiling.new(limit: Limit, level: Size, group: Str, file: FileLayout) -> Ceiling {
  claim result.level == level and result.is_for(limit, file)

  :number(most) = limit.most else panic("a limit is a number")
  units = checking.check_limit(limit, level, file) catch _ { panic("the limits have been checked") }
  Ceiling {
    level,
    tallies: limit.reaches(level).map(reach => Tally(limit.measure, reach, file)),
    most,
    units,
    group,
    name: limit.name(),
  }
}

fn Ceiling.bounds(self, levels: [Level]) -> List<Bound> {
  claim @has_bounds(result, levels)

  @tallies.map(tally => Bound {
    meter: meter_of(tally, @level, levels),
    low: -@units,
    high: @units,
  })
}

fn bounds_of(computed: [Computed], ceilings: [Ceiling], levels: [Level]) -> List<Bound> {
  claim are_bounds_for(result, computed, ceilings, levels)

  var bounds = computed.filter_map(field => bound_of(field, levels))
    + ceilings.flat_map(ceiling => ceiling.bounds(levels))

  // The file and a record aren't split.
  bounds.retain(bound => 1 <= bound.meter.level < levels.size - 1)
  bounds
}

// Returns one bound for each different meter, with the range that all the bounds on it allow.
// Many balancing lines often show one sequence, which then has to be kept only once.
fn merged(bounds: [Bound]) -> List<Bound> {
  claim are_merged(result, bounds)

  var distinct = List<Bound>()
  for at, bound in bounds {
    // Narrowing a merged bound never lets through a sum that an earlier bound ruled out.
    invariant are_merged(distinct, bounds[..at])

    if distinct.find_where(other => other.meter == bound.meter) is some(same) {
      distinct[same].low = max(distinct[same].low, bound.low)
      distinct[same].high = min(distinct[same].high, bound.high)
    } else {
      distinct.push(bound)
    }
  }

  distinct
}

// Returns the range that a computed field has room for, or none if it can't overflow.
fn bound_of(computed: Computed, levels: [Level]) -> Bound? {
  claim if result is some(bound) {
    computed.has_bound(bound, levels)
  } else {
    computed.field.source is :hash(_)
  }

  if computed.field.source is :hash(_) { return none }

  width = computed.field.width()
  picture = computed.picture
  capacity = numbers.capacity(width, picture, false)
  high = if computed.field.source is :sequence(sequence) {
    capacity - sequence.start + 1
  } else {
    capacity
  }

  // Splitting can't mend a negative total that has no sign, and later records still may.
  low = if picture.sign is :unsigned {
    -i128.max_value()
  } else {
    -numbers.capacity(width, picture, true)
  }

  is_reversed = computed.field.is_reversed()
  Bound {
    meter: meter_of(computed.tally, computed.level, levels),
    low: if is_reversed { -high } else { low },
    high: if is_reversed { -low } else { high },
  }
}

fn meter_of(tally: Tally, level: Size, levels: [Level]) -> Meter {
  Meter { level, tally, overheads: overheads(tally, levels) }
}

fn overheads(tally: Tally, levels: [Level]) -> List<Int> {
  claim are_overheads(result, tally, levels)

  each_level =
    List.filled_by(levels.size, at => tally.of_group(at, levels[at].header, levels[at].trailer))
  List.filled_by(levels.size, at => each_level[at..].sum())
}

fn index_of(layout: Layout, layouts: [Layout]) -> Size {
  layouts.find_where(other => other.name == layout.name) else panic("every layout is listed")
}
