// Turns records into a file.
part proofs/room, proofs/stages

import ./balancing { amounts_fit }
import ./batching { Bound, Contents, Costs }
import ./computing
import ./drafting { Drafter, are_drafted }
import ./entries { Entry, have_their_shapes, slots_of, turns_in }
import ./grouping { Turn }
import ./layouts { Field, Layout, Limit, Measure, Reach }
import ./pictures { Picture }
import ./promises { Job, group_end, group_start, has_good_lines, measure_in, with_text }
import ./records { Record }
import ./results { File, Line, Misfit, Misfits }
import ./rows { Row }
import ./schema { Ceiling, Computed, Schema, are_overheads }
import ./tallies
import ./values { Value }

// Each stage reports its misfits and carries on, so that the caller gets them all at once.
internal fn write(schema: Schema, records: [Record], given: [(Text, Value)]) -> File {
  proved require schema.is_faithful()

  spec job = Job { file: schema.declared, records, values: given }

  claim if succeeds {
    every line in result.lines { rows.is_as_declared(line, schema.layouts) }
  }

  claim if succeeds { job.is_done_by(result) }
  claim if fails { job.may_be_refused() }

  var misfits = List<Misfit>()
  file_values = drafting.accept_file_values(schema, given, edit misfits)
  drafter = Drafter { schema, records, file_values, job: proof_only(job) }
  var nested = lay_out(drafter, edit misfits)
  complete(schema, edit nested, edit misfits, proof_only(job))
  filler = drafter.draft_filler(edit misfits)
  if not misfits.is_empty() { fail Misfits { all: misfits } }

  spec filled = nested
  var lines = into_lines(nested, schema.layouts)
  proof lines_are_the_entries(job, lines, filled)

  if filler is some(row) {
    lines.grow_to(lines.size.round_up(schema.block_lines), row.into_line(schema.layouts))
  }

  // These are the entries that `is_done_by` says exist.
  prove job.is_laid_out_as(filled) and job.has_lines(lines, filled)
  File { lines, line_ending: schema.line_ending }
}

// Returns every line in its place, with its computed fields blank.
fn lay_out(drafter: Drafter, edit misfits: List<Misfit>) -> List<Entry> {
  spec job = drafter.job
  spec is_ready = drafter.is_ready()

  // With good values, the only misfits so far are amounts.
  spec is_good_job = (old misfits).is_empty() and job.has_good_values()

  claim have_their_shapes(result, drafter.schema.layouts) and (old misfits).is_prefix_of(misfits)
  claim if is_ready and (misfits.is_empty() or is_good_job) {
    job.is_outline(slots_of(result))
      and are_drafted(job, result)
      and job.is_balanced(result)
      and every record in job.records { has_good_lines(job.file, record.details) }
  }

  claim if is_ready and (misfits.is_empty() or is_good_job) { job.is_split_in_time(result) }
  claim if is_ready and (misfits.is_empty() or is_good_job) {
    misfits.is_empty() == amounts_fit(job, result)
  }

  Drafter { schema, records, .. } = drafter
  var details = List<List<Row>>()
  for index in 0..records.size {
    invariant if is_ready and is_good_job { misfits.is_empty() }
    invariant if is_ready and misfits.is_empty() {
      every at, rows in details {
        drafting.are_rows_of(job, rows, at) and has_good_lines(job.file, records[at].details)
      }
    }

    details.push(drafter.draft_record(index, edit misfits))
  }

  gathered = grouping.gather(schema.levels, records)
  turns = batching.split(gathered, Contents { details, drafter })
  spec drafted = details
  spec is_good = is_ready and misfits.is_empty()
  proof if is_good { turns_can_nest(job, schema, gathered, turns, drafted) }
  var nested = entries.nest(turns, schema.balancing.map(lines => lines.size), details, drafter.job)
  proof entries.nesting_keeps_shapes(nested, turns, drafted, schema.layouts)
  prove if is_good {
    every entry in nested { drafting.awaits_edge(job, entry) }
  }

  proof if is_good { entries.outline_is_nested(job, slots_of(nested), 0) }

  drafter.draft_edges(edit nested, edit misfits)
  spec has_edges = is_ready and misfits.is_empty()
  prove if has_edges { balancing.can_balance(drafter, nested) }
  balancing.draft_all(drafter, edit nested, edit misfits)
  proof if has_edges and (misfits.is_empty() or job.has_good_values()) {
    balancing.amounts_are_as_promised(drafter, nested)
    splits_are_in_time(job, schema, Contents { details: drafted, drafter }, nested)
  }

  nested
}

// Fills in the computed fields, and reports the groups that are beyond a limit.
fn complete(schema: Schema, edit nested: [Entry], edit misfits: List<Misfit>, job: ProofOnly<Job>) {
  spec is_ready =
    computing.is_drafted_outline(job, schema, old nested) and job.is_balanced(old nested)

  claim if have_their_shapes(old nested, schema.layouts) {
    have_their_shapes(nested, schema.layouts)
  }

  claim (old misfits).is_prefix_of(misfits)
  claim if is_ready and amounts_fit(job, old nested) and misfits.is_empty() {
    computing.is_drafted_outline(job, schema, nested)
      and job.is_balanced(nested)
      and job.has_right_numbers(nested)
      and job.is_within_limits(nested)
  }

  claim if is_ready
      and job.is_split_in_time(old nested)
      and (misfits.size > old misfits.size or not amounts_fit(job, old nested)) {
    job.overflows_as(old nested)
  }

  computing.fill_all(schema, edit nested, edit misfits, job)
  proof if is_ready { balancing.amounts_are_kept(job, old nested, nested) }
  proof if is_ready and job.is_within_limits(old nested) {
    computing.same_shares_keep_limits(job, schema, old nested, nested)
  }

  computing.check_limits(schema, nested, edit misfits, job)
}

fn into_lines(take nested: List<Entry>, layouts: [Layout]) -> List<Line> {
  proved require have_their_shapes(nested, layouts)

  claim every line in result { rows.is_as_declared(line, layouts) }
  claim are_lines_of(result, with_text(old nested), layouts)

  var lines = List<Line>()
  for entry in take nested {
    if take entry.row is some(row) { lines.push(row.into_line(layouts)) }
  }

  lines
}
