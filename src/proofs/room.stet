// A group that's within its bounds has room in each of its fields and limits.
part of writing

// Whether `nested` is an outline of these contents, which were split by the schema's bounds.
spec fn is_split(job: Job, schema: Schema, contents: Contents, nested: [Entry]) -> Bool {
  turns = turns_in(slots_of(nested))
  computing.is_drafted_outline(job, schema, nested)
    and contents.drafter.job == job
    and identical(contents.drafter.schema, schema)
    and contents.fill(nested)
    and every at in 0..turns.size { contents.have_room(turns[..at + 1]) }
}

spec fn costs_of(meter: batching.Meter, schema: Schema, details: [List<Row>]) -> Costs {
  Costs {
    meter,
    openings: range_list(0, schema.levels.size)
      .map(at => meter.tally.opening_weight(at, schema.levels.get(at)?.header)),
    closings: schema.levels.map(level => meter.tally.edge_weight(level.trailer)),
    details,
  }
}

proof fn weight_is_cost(
  job: Job,
  schema: Schema,
  meter: batching.Meter,
  measure: Measure,
  reach: Reach,
  details: [List<Row>],
  entry: Entry,
) {
  require schema.is_faithful(),
    schema.declared == job.file,
    meter.tally.is_for(measure, reach, job.file)
  require job.exists(entry.slot), drafting.is_drafted(job, entry)
  require entry.slot is not :detail(_, _) or entry.has_row_from(details)
  require entry.slot is not :balancing(_, _, _)

  claim meter.tally.weight(entry) == costs_of(meter, schema, details).of(entry.slot) by {
    cases entry.slot
  }

  if entry.slot is not :detail(_, _) and entry.row is some(row) {
    tallies.edges_are_plain(meter.tally, measure, reach, job.file, row)
  }
}

proof fn merged_bound_holds(
  job: Job,
  schema: Schema,
  bound: Bound,
  measure: Measure,
  reach: Reach,
  contents: Contents,
  nested: [Entry],
) {
  require is_split(job, schema, contents, nested),
    bound.is_among(schema.bounds.all),
    1 <= bound.meter.level < job.record_level()
  require bound.meter.tally.is_for(measure, reach, job.file),
    are_overheads(bound.meter.overheads, bound.meter.tally, schema.levels)

  claim bound.holds_in(job, slots_of(nested), bound.meter.tally.weights(nested))

  costs = costs_of(bound.meter, schema, contents.details)
  slots = slots_of(nested)
  plain = slots.map(slot => costs.of(slot))
  weights = bound.meter.tally.weights(nested)
  prove every at, entry in nested {
    if entry.slot.is_inside(bound.meter.level) {
      weights[at]
        == plain[at] + contents.owed_by(bound.meter.tally, slots[at], turns_in(slots[..at + 1]))
    }
  } by {
    if entry.slot is :balancing(_, _, _) {
      batching.line_is_owed(contents, bound.meter.tally, nested, at)
    } else {
      weight_is_cost(job, schema, bound.meter, measure, reach, contents.details, entry)
    }
  }

  batching.groups_are_in_range(job, contents, bound, costs, slots, plain, weights)
}

proof fn bound_holds(
  job: Job,
  schema: Schema,
  bound: Bound,
  measure: Measure,
  reach: Reach,
  contents: Contents,
  nested: [Entry],
) {
  require is_split(job, schema, contents, nested),
    bound.is_among(schema.unmerged),
    1 <= bound.meter.level < job.record_level()
  require bound.meter.tally.is_for(measure, reach, job.file),
    are_overheads(bound.meter.overheads, bound.meter.tally, schema.levels)

  claim bound.holds_in(job, slots_of(nested), bound.meter.tally.weights(nested))

  if schema.bounds.all.first_where(it => it.implies(bound)) is some(tighter) {
    tallies.equal_tallies_agree(
      tighter.meter.tally, bound.meter.tally, measure, reach, job.file, nested,
    )
    merged_bound_holds(job, schema, tighter, measure, reach, contents, nested)
  }
}

proof fn limit_has_room(
  job: Job,
  schema: Schema,
  ceiling: Ceiling,
  limit: Limit,
  contents: Contents,
  nested: [Entry],
  at: Int,
) {
  require is_split(job, schema, contents, nested),
    (any it in schema.ceilings { identical(it, ceiling) }),
    ceiling.is_for(limit, job.file)
  require 0 <= at < nested.size, nested[at].slot.opens(ceiling.level)
  require job.can_split(slots_of(nested), ceiling.level, at)

  claim job.has_room_in_limit(limit, ceiling.level, nested, at)

  level = ceiling.level
  reaches = limit.reaches(level)
  end = group_end(slots_of(nested), level, at)
  prove slots_of(nested)[at].opens(level) and group_start(slots_of(nested), level, at) == at
  prove every index, tally in ceiling.tallies {
    -ceiling.units <= tally.weights(nested)[at..end].sum() <= ceiling.units
  } by {
    if schema.unmerged.first_where(it => ceiling.has_bound(tally, it, schema.levels))
        is some(bound) {
      bound_holds(job, schema, bound, limit.measure, reaches[index], contents, nested)
    }
  }

  computing.ceiling_has_its_shares(job, ceiling, limit, nested)
}

proof fn number_has_room(computed: Computed, number: Int) {
  require computed.field.picture == Picture.number(computed.picture)
  require computed.field.can_show_zero(), computed.field.first <= computed.field.last
  require number <= computed.capacity(false)
  require computed.picture.sign is :unsigned
    or computed.field.source is :sequence(_)
    or number >= -computed.capacity(true)

  claim not promises.calls_for_split(computed.field, number)
}

proof fn field_has_room(
  job: Job,
  schema: Schema,
  computed: Computed,
  bound: Bound,
  contents: Contents,
  nested: [Entry],
  at: Int,
) {
  require is_split(job, schema, contents, nested), computed.is_declared_in(job.file)
  require bound.is_among(schema.unmerged), computed.has_bound(bound, schema.levels)
  require computed.field.source is :summary(_) | :sequence(_) | :balance(_)
  require 0 <= at < nested.size, computing.has_field(nested[at], computed)
  require job.can_split(slots_of(nested), computed.level, at)

  spec layout = job.file.listed()[computed.layout]

  claim not promises.calls_for_split(
    computed.field,
    job.number_at(layout, computed.field, nested, at),
  )

  slots = slots_of(nested)
  weights = computed.tally.weights(nested)
  reach = promises.reach_of(job.file, layout, computed.field, computed.level)
  block_lines = job.file.blocks?.lines else 1
  start = group_start(slots, computed.level, at)
  end = group_end(slots, computed.level, at)
  computing.due_is_as_declared(job, computed, nested, at)
  bound_holds(job, schema, bound, measure_in(layout, computed.field), reach, contents, nested)
  prove bound.low <= weights[start..end].sum() <= bound.high
  if computed.field.source is :sequence(_) {
    tallies.counts_never_fall(
      computed.tally,
      measure_in(layout, computed.field),
      reach,
      job.file,
      nested,
    )
  }

  number_has_room(computed, computing.due_at(at, computed, block_lines, nested))
}

proof fn computed_has_room(
  job: Job,
  schema: Schema,
  computed: Computed,
  contents: Contents,
  nested: [Entry],
  at: Int,
  layout: Layout,
) {
  require is_split(job, schema, contents, nested), 0 <= at < nested.size
  require computed.is_declared_in(job.file), computed.is_bounded(schema.unmerged, schema.levels)
  require job.layout_at(nested[at].slot) == some(layout), computing.has_field(nested[at], computed)

  spec level =
    promises.level_covered(job.file, layout, computed.field, job.level_at(nested[at].slot))

  require job.can_split(slots_of(nested), level, at)

  claim not promises.calls_for_split(
    computed.field,
    job.number_at(layout, computed.field, nested, at),
  )

  prove job.file.has_at(job.level_at(nested[at].slot), layout)
  prove computed.level == level
  if computed.field.source is not :hash(_)
      and schema.unmerged.first_where(it => computed.has_bound(it, schema.levels)) is some(bound) {
    field_has_room(job, schema, computed, bound, contents, nested, at)
  }
}

proof fn line_has_room(
  job: Job,
  schema: Schema,
  contents: Contents,
  nested: [Entry],
  at: Int,
  layout: Layout,
  field: Field,
) {
  require is_split(job, schema, contents, nested), 0 <= at < nested.size
  require job.layout_of(nested[at]) == some(layout),
    layout.fields.has(field),
    not promises.is_given(field)
  require job.can_split(
    slots_of(nested),
    promises.level_covered(job.file, layout, field, job.level_at(nested[at].slot)),
    at,
  )

  claim not promises.calls_for_split(field, job.number_at(layout, field, nested, at))

  entries.slots_follow(job, slots_of(nested), at)
  if promises.is_amount(field) {
    balancing.amount_is_on_its_line(job, nested[at].slot, layout, field)
    prove balancing.line_at(contents.drafter, nested[at].slot) is not none
    if balancing.line_at(contents.drafter, nested[at].slot) is some(line) {
      balancing.line_is_as_declared(contents.drafter, nested[at].slot, line)
      prove line.amount.field == field
      computed_has_room(job, schema, line.amount, contents, nested, at, layout)
    }
  } else {
    prove any computed in schema.computed {
      computing.has_field(nested[at], computed) and computed.field == field
    }

    if schema.computed.first_where(it => computing.has_field(nested[at], it) and it.field == field)
        is some(computed) {
      computed_has_room(job, schema, computed, contents, nested, at, layout)
    }
  }
}

proof fn splits_are_in_time(job: Job, schema: Schema, contents: Contents, nested: [Entry]) {
  require is_split(job, schema, contents, nested)

  claim job.is_split_in_time(nested)

  prove every at in 0..nested.size { job.has_room_on_line(nested, at) } by {
    if job.layout_of(nested[at]) is some(layout) {
      prove every field in layout.fields {
        if not promises.is_given(field)
            and job.can_split(
              slots_of(nested),
              promises.level_covered(job.file, layout, field, job.level_at(nested[at].slot)),
              at,
            ) {
          not promises.calls_for_split(field, job.number_at(layout, field, nested, at))
        }
      } by {
        line_has_room(job, schema, contents, nested, at, layout, field)
      }
    }
  }

  prove every at in 0..nested.size { job.has_room_in_limits(nested, at) } by {
    if nested[at].slot is :opening(level, _) and job.can_split(slots_of(nested), level, at) {
      prove every limit in promises.limits_at(job.file, level) {
        job.has_room_in_limit(limit, level, nested, at)
      } by {
        if schema.ceilings.first_where(it => it.level == level and it.is_for(limit, job.file))
            is some(ceiling) {
          limit_has_room(job, schema, ceiling, limit, contents, nested, at)
        }
      }
    }
  }
}
