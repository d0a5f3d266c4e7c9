// Checking each ceiling on each of its groups is checking the declared limits.
part of computing

spec fn is_kept(ceiling: Ceiling, nested: [Entry]) -> Bool {
  slots = slots_of(nested)
  every tally in ceiling.tallies {
    are_sums_within(-ceiling.units, ceiling.units, tally.weights(nested), slots, ceiling.level)
  }
}

// Whether the groups that open before `limit` keep it.
spec fn is_kept_before(limit: Int, ceiling: Ceiling, nested: [Entry]) -> Bool {
  level = ceiling.level
  slots = slots_of(nested)
  every tally in ceiling.tallies {
    every at, slot in slots {
      at >= limit
        or not slot.opens(level)
        or -ceiling.units
          <= tally.weights(nested)[at..group_end(slots, level, at)].sum()
          <= ceiling.units
    }
  }
}

spec fn is_kept_by(ceiling: Ceiling, group: [Entry]) -> Bool {
  every tally in ceiling.tallies {
    -ceiling.units <= group.sum(entry => tally.weight(entry)) <= ceiling.units
  }
}

proof fn one_more_is_checked(ceiling: Ceiling, nested: [Entry], done: Int, start: Int, end: Int) {
  require entries.is_group(slots_of(nested), ceiling.level, start, end)
  require entries.has_no_group(slots_of(nested), ceiling.level, done, start)

  claim is_kept_before(end, ceiling, nested)
    == (is_kept_before(done, ceiling, nested) and is_kept_by(ceiling, nested[start..end]))

  entries.group_is_around_its_slots(slots_of(nested), ceiling.level, start, end)
}

// A ceiling's tallies add up what its limit measures, with the balancing lines and without.
internal proof fn ceiling_has_its_shares(
  job: Job,
  ceiling: Ceiling,
  limit: Limit,
  nested: [Entry],
) {
  require job.file.is_sound(), are_drafted(job, nested), ceiling.is_for(limit, job.file)

  spec measure = limit.measure
  spec reaches = limit.reaches(ceiling.level)

  claim ceiling.tallies.size == reaches.size
  claim every at, tally in ceiling.tallies {
    tally.weights(nested) == job.shares(measure, reaches[at], nested)
  } by {
    if places_measured(details_in(job.file, :level(ceiling.level)), measure) is some(places) {
      tallies.can_measure_own_lines(job.file, ceiling.level, measure, places)
      tallies.weights_are_shares(job, tally, measure, reaches[at], places, nested)
    }
  }

  claim if measure.field is not none {
    job.shares(measure, :own_lines, nested) == job.own_shares(measure, nested)
  } by {
    tallies.own_lines_have_own_shares(job, measure, nested)
  }
}

proof fn ceiling_is_its_limit(job: Job, ceiling: Ceiling, limit: Limit, nested: [Entry]) {
  require job.file.is_sound(), are_drafted(job, nested), ceiling.is_for(limit, job.file)

  claim is_kept(ceiling, nested) == job.keeps_limit(limit, ceiling.level, nested)

  ceiling_has_its_shares(job, ceiling, limit, nested)
}

proof fn ceilings_are_the_limits(job: Job, all: [Ceiling], nested: [Entry]) {
  require job.file.is_sound(),
    are_drafted(job, nested),
    are_ceilings(all, job.file, job.record_level() + 1)

  claim (every ceiling in all { is_kept(ceiling, nested) }) == job.is_within_limits(nested)

  prove every ceiling in all {
    every limit in limits_at(job.file, ceiling.level) {
      if ceiling.is_for(limit, job.file) {
        is_kept(ceiling, nested) == job.keeps_limit(limit, ceiling.level, nested)
      }
    }
  } by {
    ceiling_is_its_limit(job, ceiling, limit, nested)
  }
}

internal proof fn same_shares_keep_limits(
  job: Job,
  schema: Schema,
  before: [Entry],
  after: [Entry],
) {
  require schema.is_faithful(), schema.declared == job.file, have_same_shares(job, before, after)
  require are_drafted(job, before), are_drafted(job, after), job.is_within_limits(before)

  claim job.is_within_limits(after)

  prove every ceiling in schema.ceilings {
    every limit in limits_at(job.file, ceiling.level) {
      if ceiling.is_for(limit, job.file) {
        job.shares(limit.measure, :level(ceiling.level), after)
            == job.shares(limit.measure, :level(ceiling.level), before)
          and (limit.measure.field is none
            or job.own_shares(limit.measure, after) == job.own_shares(limit.measure, before))
      }
    }
  } by {
    if limit.measure.field is not none
        and places_measured(details_in(job.file, :level(ceiling.level)), limit.measure)
          is some(places) {
      tallies.can_measure_own_lines(job.file, ceiling.level, limit.measure, places)
      tallies.own_lines_have_own_shares(job, limit.measure, before)

      // On both sides, the own shares are the shares of one reach, which filling has kept.
      tallies.own_lines_have_own_shares(job, limit.measure, after)
    }
  }
}
