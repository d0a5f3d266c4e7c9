// If every computed number fits, filling them in reports nothing.
part of computing

spec fn has_room(computed: Computed, block_lines: Int, nested: [Entry]) -> Bool {
  every at, entry in nested {
    takes(entry, computed, due_at(at, computed, block_lines, nested))
  }
}

spec fn has_room_in_group(computed: Computed, block_lines: Int, group: [Entry]) -> Bool {
  every at, entry in group {
    takes(entry, computed, number_in_group(computed, block_lines, group, at))
  }
}

proof fn group_has_room(
  computed: Computed,
  block_lines: Int,
  nested: [Entry],
  start: Int,
  end: Int,
) {
  require entries.is_group(slots_of(nested), computed.level, start, end),
    has_room(computed, block_lines, nested)
  require not is_amount(computed.field)

  claim has_room_in_group(computed, block_lines, nested[start..end])

  prove every at, entry in nested[start..end] {
    takes(entry, computed, number_in_group(computed, block_lines, nested[start..end], at))
  } by {
    group_has_what_is_due(computed, block_lines, nested, start, end, start + at)
  }
}

// Whether every count and total comes out the same for both.
internal spec fn have_same_shares(job: Job, before: [Entry], after: [Entry]) -> Bool {
  slots_of(after) == slots_of(before)
    and (every at, entry in after { entry.row?.units == before[at].row?.units })
    and every measure: Measure {
      every reach: Reach {
        every places: Int {
          not tallies.can_measure(details_in(job.file, reach), measure, places)
            or job.shares(measure, reach, after) == job.shares(measure, reach, before)
        }
      }
    }
}

proof fn filling_keeps_all_shares(job: Job, computed: Computed, before: [Entry], after: [Entry]) {
  require is_step(job, computed, before, after)

  claim have_same_shares(job, before, after)

  prove every measure: Measure {
    every reach: Reach {
      every places: Int {
        if tallies.can_measure(details_in(job.file, reach), measure, places) {
          job.shares(measure, reach, after) == job.shares(measure, reach, before)
        }
      }
    }
  } by {
    filling_keeps_shares(job, computed, measure, reach, places, before, after)
  }
}

proof fn field_has_room(job: Job, computed: Computed, drafted: [Entry], nested: [Entry]) {
  require computed.is_declared_in(job.file), job.file.is_sound()
  require job.is_outline(slots_of(nested)), are_drafted(job, nested)
  require job.do_numbers_fit(drafted), have_same_shares(job, drafted, nested)

  claim has_room(computed, job.file.blocks?.lines else 1, nested)

  prove every at, entry in nested {
    if has_field(entry, computed) {
      takes(entry, computed, due_at(at, computed, job.file.blocks?.lines else 1, nested))
    }
  } by {
    due_is_as_declared(job, computed, nested, at)
  }
}
