// The file in order, with an entry where each group begins and ends.
part proofs/nesting, proofs/spanning

import ./grouping { Turn }
import ./layouts { Layout }
import ./promises { Job, group_end, group_start, times_written }
import ./rows { Row }

// A group's opening and closing have its header and trailer, if it has them. Each of its balancing
// lines has an entry, even if it's left out.
internal data Entry { slot: Slot, row: Row? }

// A place in the file's outline, where a line may go. An opening or a closing holds the group's
// level, and the index of its first record. The file has none. A balancing line holds those, and
// its index among the group's. A detail holds the index of its record, and of the line within that.
internal type Slot =
  | opening(Size, Size?)
  | closing(Size, Size?)
  | balancing(Size, Size?, Size)
  | detail(Size, Size)

// Puts each record's rows between the slots of its groups, which have no rows yet.
// `balancing` has the number of balancing lines at each level.
internal fn nest(
  turns: [Turn],
  balancing: [Size],
  take details: List<List<Row>>,
  job: ProofOnly<Job>,
) -> List<Entry> {
  proved require every i, turn in turns {
    every earlier in turns[..i] { earlier.record != turn.record }
  }

  spec is_ready = can_nest(job, turns, balancing, old details)

  claim rows_in(result) == rows_of(turns, old details)
  claim every entry in result { entry.has_row_from(old details) }
  claim if is_ready {
    job.is_outline(slots_of(result)) and turns_in(slots_of(result)) == turns
  }

  var entries = List<Entry>(), open = List<Size?>()
  open_group(none, edit open, edit entries)
  for at, turn in turns {
    invariant every later in turns[at..] {
      details.get(later.record) == (old details).get(later.record)
    }

    invariant rows_in(entries) == rows_of(turns[..at], old details)
    invariant if is_ready { is_between_turns(job, slots_of(entries), open, turns[..at]) }
    invariant if is_ready { has_lines_of(job, slots_of(entries), turns[..at]) }
    invariant if is_ready { turns_in(slots_of(entries)) == turns[..at] }

    spec before = slots_of(entries)
    close_groups(turn.opens, balancing, edit open, edit entries, job)
    open_groups(balancing.size, turn.record, edit open, edit entries, job)
    spec opened = slots_of(entries)
    rows = replace(edit details[turn.record], [])
    add_details(turn.record, rows, edit entries, job, proof_only(open))
    proof if is_ready {
      turn_adds_its_lines(job, before, opened, slots_of(entries), turns, at)
    }
  }

  close_groups(0, balancing, edit open, edit entries, job)
  entries
}

// Closes the groups at `level` and inside it.
fn close_groups(
  level: Size,
  balancing: [Size],
  edit open: List<Size?>,
  edit entries: List<Entry>,
  job: ProofOnly<Job>,
) {
  claim open == (old open)[..min(level, old open.size)]
  claim adds_empty_slots(old entries, entries)
  claim turns_in(slots_of(entries)) == turns_in(slots_of(old entries))
  claim if counts_balancing(job, balancing) and can_close(job, slots_of(old entries), old open) {
    can_close(job, slots_of(entries), open)
      and if level < old open.size {
        slots_of(entries).last() is some(:closing(_, _))
      } else {
        entries == old entries
      }
  }

  while open.size > level { close_group(balancing, edit open, edit entries, job) }
}

// Opens a group for the record at each level that has none open.
fn open_groups(
  level_count: Size,
  record: Size,
  edit open: List<Size?>,
  edit entries: List<Entry>,
  job: ProofOnly<Job>,
) {
  claim open.size == max(level_count, old open.size) and (old open).is_prefix_of(open)
  claim every first in open[old open.size..] { first == some(record) }
  claim adds_empty_slots(old entries, entries)
  claim if level_count == job.record_level() + 1
      and can_open(job, slots_of(old entries), old open, record) {
    can_open(job, slots_of(entries), open, record)
  }

  claim if old open.size < level_count and not is_opening_turn(slots_of(old entries)) {
    turns_in(slots_of(entries))
      == turns_in(slots_of(old entries)) + [Turn { record, opens: old open.size }]
  }

  while open.size < level_count {
    invariant open.size >= old open.size
    invariant if open.size == old open.size {
      entries == old entries
    } else {
      is_opening_turn(slots_of(entries))
        and (is_opening_turn(slots_of(old entries))
          or turns_in(slots_of(entries))
            == turns_in(slots_of(old entries)) + [Turn { record, opens: old open.size }])
    }

    open_group(record, edit open, edit entries)
  }
}

fn add_details(
  record: Size,
  take rows: List<Row>,
  edit entries: List<Entry>,
  job: ProofOnly<Job>,
  open: ProofOnly<List<Size?>>,
) {
  spec is_ready =
    can_add(job, slots_of(old entries), open, record) and old rows.size == job.line_count(record)

  claim rows_in(entries) == rows_in(old entries) + old rows
  claim entries.size == old entries.size + old rows.size and (old entries).is_prefix_of(entries)
  claim every line, entry in entries[old entries.size..] {
    entry.slot.is_line(record, line) and entry.row == some((old rows)[line])
  }

  claim adds_lines(slots_of(old entries), slots_of(entries), record, old rows.size)
  claim turns_in(slots_of(entries)) == turns_in(slots_of(old entries))
  claim if is_ready { can_close(job, slots_of(entries), open) }

  for line, row in take rows {
    invariant if is_ready { is_within_record(job, slots_of(entries), open, record, line) }

    spec before = slots_of(entries)
    entries.push(Entry { slot: :detail(record, line), row })
    prove slots_of(entries) == before + [Slot.detail(record, line)]
    proof if is_ready { line_can_follow(job, before, open, record, line) }
  }
}

// `open` has the first record of each group that's open, by level.
fn open_group(first_record: Size?, edit open: List<Size?>, edit entries: List<Entry>) {
  entries.push(Entry { slot: :opening(open.size, first_record), row: none })
  open.push(first_record)
}

fn close_group(
  balancing: [Size],
  edit open: List<Size?>,
  edit entries: List<Entry>,
  job: ProofOnly<Job>,
) {
  spec is_ready =
    counts_balancing(job, balancing) and can_close(job, slots_of(old entries), old open)

  claim old open.size > 0 and open == (old open)[..old open.size - 1]
  claim adds_empty_slots(old entries, entries)
  claim turns_in(slots_of(entries)) == turns_in(slots_of(old entries))
  claim slots_of(entries).last() is some(:closing(_, _))
  claim if is_ready { can_close(job, slots_of(entries), open) }

  first_record = open.remove(open.size - 1)
  for index in 0..balancing[open.size] {
    invariant adds_empty_slots(old entries, entries)
    invariant turns_in(slots_of(entries)) == turns_in(slots_of(old entries))
    invariant if is_ready { is_winding_up(job, slots_of(entries), old open, index) }

    spec before = slots_of(entries)
    entries.push(Entry { slot: :balancing(open.size, first_record, index), row: none })
    prove slots_of(entries) == before + [Slot.balancing(open.size, first_record, index)]
  }

  entries.push(Entry { slot: :closing(open.size, first_record), row: none })
}

// Returns where each group at `level` starts and ends, from its opening to just past its closing.
internal fn spans(entries: [Entry], level: Size) -> List<(Size, Size)> {
  spec slots = slots_of(entries)

  claim if is_nested(slots, level) { are_groups_before(result, slots, level, slots.size) }

  var found = List<(Size, Size)>(), start: Size = 0
  for at, entry in entries {
    invariant if is_nested(slots, level) {
      if at > 0 and slots[at - 1].leaves_open(level) {
        is_open_from(slots, level, start, at) and are_groups_before(found, slots, level, start)
      } else {
        are_groups_before(found, slots, level, at)
      }
    }

    if entry.slot is :opening(opened, _) and opened == level { start = at }
    if entry.slot is :closing(closed, _) and closed == level { found.push((start, at + 1)) }
  }

  found
}

// Returns the same for the one group at `level` that's around an entry.
internal fn group_around(entries: [Entry], level: Size, at: Size) -> (Size, Size) {
  proved require at < entries.size

  spec slots = slots_of(entries)

  claim result.0 == group_start(slots, level, at) and result.1 == group_end(slots, level, at)

  var start = at, last = at
  while not (entries[start].slot is :opening(opened, _) and opened == level) {
    invariant start <= at and group_start(slots, level, start) == group_start(slots, level, at)

    start -= 1
  }

  while not (entries[last].slot is :closing(closed, _) and closed == level) { last += 1 }
  (start, last + 1)
}

internal spec fn have_their_shapes(entries: [Entry], layouts: [Layout]) -> Bool {
  every entry in entries { entry.has_its_shape(layouts) }
}

internal spec fn Entry.has_its_shape(self, layouts: [Layout]) -> Bool {
  if @row is some(row) { row.has_its_shape(layouts) } else { true }
}

internal spec fn rows_in(entries: [Entry]) -> [Row] {
  entries.flat_map(entry => if entry.row is some(row) { [row] } else { [] })
}

// Each turn's rows, one turn after another.
internal spec fn rows_of(turns: [Turn], details: [List<Row>]) -> [Row] {
  turns.flat_map(turn => if turn.record < details.size { details[turn.record] } else { [] })
}

internal proof fn nesting_keeps_shapes(
  entries: [Entry],
  turns: [Turn],
  details: [List<Row>],
  layouts: [Layout],
) {
  require rows_in(entries) == rows_of(turns, details)
  require every rows in details {
    every row in rows { row.has_its_shape(layouts) }
  }

  claim have_their_shapes(entries, layouts)
}

internal spec fn Slot.is_line(self, record: Int, line: Int) -> Bool {
  self is :detail(its_record, its_line) and its_record == record and its_line == line
}

// A balancing line counts as a detail.
internal spec fn Slot.is_detail(self) -> Bool { self is :detail(_, _) | :balancing(_, _, _) }

internal spec fn Slot.opens(self, level: Int) -> Bool { self is :opening(its, _) and its == level }

internal spec fn Slot.closes(self, level: Int) -> Bool { self is :closing(its, _) and its == level }

internal spec fn slots_of(entries: [Entry]) -> [Slot] { entries.map(entry => entry.slot) }

internal spec fn Entry.has_row_from(self, details: [List<Row>]) -> Bool {
  :detail(record, line) = @slot else return @row is none
  record < details.size and line < details[record].size and @row == some(details[record][line])
}

// Whether the turns and the rows are right for the job.
internal spec fn can_nest(
  job: Job,
  turns: [Turn],
  balancing: [Size],
  details: [List<Row>],
) -> Bool {
  counts_balancing(job, balancing)
    and details.size == job.records.size
    and (every record, rows in details { rows.size == job.line_count(record) })
    and (every record in 0..details.size { turns_of(turns, record) == 1 })
    and every at, turn in turns {
      1 <= turn.opens < balancing.size
        and turn.record < details.size
        and if at == 0 {
          turn.opens == 1
        } else {
          job.share_keys(turns[at - 1].record, turn.record, turn.opens - 1)
        }
    }
}

internal spec fn counts_balancing(job: Job, balancing: [Size]) -> Bool {
  balancing.size == job.record_level() + 1
    and every level, count in balancing { count == promises.balancing_at(job.file, level).size }
}

// The turns that the slots were made from. Each begins with a run of openings.
internal spec fn turns_in(slots: [Slot]) -> [Turn] {
  last = slots.last() else return []
  before = slots[..slots.size - 1]
  if last is :opening(level, some(record)) and not is_opening_turn(before) {
    turns_in(before) + [Turn { record, opens: level }]
  } else {
    turns_in(before)
  }
}

internal spec fn is_opening_turn(slots: [Slot]) -> Bool {
  slots.last() is some(:opening(_, some(_)))
}

internal spec fn turns_of(turns: [Turn], record: Int) -> Int {
  turns.count(turn => turn.record == record)
}
