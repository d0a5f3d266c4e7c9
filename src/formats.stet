// A declaration that has been checked, and is ready to write files.
import ./checking { BadLayout }
import ./layouts { FileLayout }
import ./promises { Job }
import ./records { Record }
import ./results { File, Misfits }
import ./rows
import ./schema { Schema }
import ./values { Value }
import ./writing

pub type Format { schema: Schema }
  claim @schema.is_faithful()

// Fails with every mistake in the declaration.
pub fn Format.new(file: FileLayout) -> Format fails BadLayout {
  claim if succeeds { result.schema.declared == file }
  claim if succeeds { result.schema.layouts == file.all_layouts() }
  claim if succeeds {
    every layout in result.schema.layouts { layout.is_sound() }
  }

  claim if succeeds { promises.takes_file_values(file) }

  // No total skips a line just because its layout doesn't show a key or a file value.
  claim if succeeds { promises.sees_shared_values(file) }

  mistakes = checking.find_mistakes(file)
  if not mistakes.is_empty() { fail BadLayout { mistakes } }
  Format { schema: Schema(file) }
}

// Returns the file, or fails with every field that wouldn't fit. `values` has the ones that the
// FileLayout names.
pub fn Format.write(self, records: [Record], values: [(Text, Value)] = []) -> File fails Misfits {
  spec job = Job { file: @schema.declared, records, values }

  claim if succeeds {
    every line in result.lines { rows.is_as_declared(line, @schema.layouts) }
  }

  // Each line of each record is written once, with its values, in groups that show its keys.
  // Each balancing line has the sum of its group's records, and is left out only at zero. Each
  // count, total and sequence is what the text of its own group adds up to, balancing lines
  // included. No group is beyond a limit, and nor are the caller's own lines in it beyond a limit
  // on a total.
  claim if succeeds { job.is_done_by(result) }

  // No file is written from a record that lacks a key, unless that key is optional.
  claim if succeeds {
    every record in records { promises.gives_keys(job.file, record.details[0]) }
  }

  // It takes a bad or missing value to be refused, or an overflow that a new batch wouldn't avoid.
  // Which misfits are then listed is only tested.
  claim if fails { job.may_be_refused() }

  writing.write(@schema, records, values)
}
