// What `Format.write` promises, in terms of what the caller gave it and the text that comes back.
// Only claims use this. Keep it apart from the writer's code, or one slip would change both.
part promises/balances, promises/declaration, promises/lines, promises/outline
part promises/refusals, promises/sums

import ./entries { Entry, Slot, slots_of }
import ./layouts { Field, FileLayout, Layout, Limit, Measure, Reach }
import ./numbers
import ./pictures
import ./reading { number_in }
import ./records { Detail, Record, value_in }
import ./results { File, Line, Place }
import ./values { Value }

// All that the caller gave.
internal spec data Job { file: FileLayout, records: [Record], values: [(Text, Value)] }

// Whether the file is right for the job. A group needn't have a header or a trailer, so the text
// alone may not say where it begins and ends. The entries are the file's lines, with a slot for
// each of those places too.
internal spec fn Job.is_done_by(self, file: File) -> Bool {
  @has_good_names() and file.line_ending == @file.line_ending and any entries: List<Entry> {
    @is_laid_out_as(entries)
      and @has_lines(file.lines, entries)
      and @has_right_numbers(entries)
      and @is_within_limits(entries)
  }
}

// Whether there's a cause to refuse the job: a bad value, or else some way to batch it in which a
// computed field doesn't fit or a group is beyond a limit, where no further split would help.
internal spec fn Job.may_be_refused(self) -> Bool {
  not @has_good_values() or any entries: List<Entry> { @overflows_as(entries) }
}

internal spec fn Job.overflows_as(self, entries: [Entry]) -> Bool {
  @is_laid_out_as(entries)
    and @is_split_in_time(entries)
    and not (@do_numbers_fit(entries) and @is_within_limits(entries))
}

internal spec fn Job.is_laid_out_as(self, entries: [Entry]) -> Bool {
  @is_outline(slots_of(entries))
    and (every entry in entries { @has_right_text(entry) })
    and @is_balanced(entries)
}
