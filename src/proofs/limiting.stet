// Checking each ceiling on each of its groups is checking the declared limits.
part of computing

spec fn is_kept(ceiling: Ceiling, nested: [Entry]) -> Bool {
  bound = ceiling.bound
  are_sums_within(bound.low, bound.high, bound.tally.weights(nested), marks_of(nested), bound.level)
}

// Whether the groups that open before `limit` keep it.
spec fn is_kept_before(limit: Int, ceiling: Ceiling, nested: [Entry]) -> Bool {
  bound = ceiling.bound
  marks = marks_of(nested)
  every at, mark in marks {
    at >= limit
      or not mark.opens(bound.level)
      or bound.low
        <= bound.tally.weights(nested)[at..group_end(marks, bound.level, at)].sum()
        <= bound.high
  }
}

proof fn one_more_is_checked(ceiling: Ceiling, nested: [Entry], done: Int, start: Int, end: Int) {
  require entries.is_group(marks_of(nested), ceiling.bound.level, start, end)
  require entries.has_no_group(marks_of(nested), ceiling.bound.level, done, start)

  spec sum = nested[start..end].sum(entry => ceiling.bound.tally.weight(entry))

  claim is_kept_before(end, ceiling, nested)
    == (is_kept_before(done, ceiling, nested) and ceiling.bound.low <= sum <= ceiling.bound.high)

  entries.group_is_around_its_marks(marks_of(nested), ceiling.bound.level, start, end)
}

proof fn ceiling_is_its_limit(job: Job, ceiling: Ceiling, limit: Limit, nested: [Entry]) {
  require job.file.is_sound(), are_drafted(job, nested), ceiling.is_for(limit, job.file)

  claim is_kept(ceiling, nested) == job.keeps_limit(limit, ceiling.bound.level, nested)

  reach = Reach.level(ceiling.bound.level)
  if promises.places_measured(details_in(job.file, reach), limit.measure) is some(places) {
    tallies.weights_are_shares(job, ceiling.bound.tally, limit.measure, reach, places, nested)
  }
}

proof fn ceilings_are_the_limits(job: Job, all: [Ceiling], nested: [Entry]) {
  require job.file.is_sound(),
    are_drafted(job, nested),
    are_ceilings(all, job.file, job.record_level() + 1)

  claim (every ceiling in all { is_kept(ceiling, nested) }) == job.is_within_limits(nested)

  prove every ceiling in all {
    every limit in limits_at(job.file, ceiling.bound.level) {
      if ceiling.is_for(limit, job.file) {
        is_kept(ceiling, nested) == job.keeps_limit(limit, ceiling.bound.level, nested)
      }
    }
  } by {
    ceiling_is_its_limit(job, ceiling, limit, nested)
  }
}

internal proof fn same_shares_keep_limits(
  job: Job,
  schema: Schema,
  before: [Entry],
  after: [Entry],
) {
  require schema.is_faithful(), schema.declared == job.file, have_same_shares(job, before, after)
  require job.is_within_limits(before)

  claim job.is_within_limits(after)

  prove every ceiling in schema.ceilings {
    every limit in limits_at(job.file, ceiling.bound.level) {
      if ceiling.is_for(limit, job.file) {
        job.shares(limit.measure, :level(ceiling.bound.level), after)
          == job.shares(limit.measure, :level(ceiling.bound.level), before)
      }
    }
  }
}
