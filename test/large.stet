// Writes an ACH file with one entry more than a batch can count, and audits its text as a bank
// would. Then it does the same with an offset in each batch.
import fixedwidth { FileLayout, Format, Record }
import ../demo/ach
import ../demo/ach_fixtures { entry_for, file_values, funding, number_in }

const entry_count = 1_000_000

data Sums { entries: Int = 0, routing: Int = 0, debits: Int = 0, credits: Int = 0 }

fn Sums.add(edit self, line: Str) {
  @entries += 1
  @routing = (@routing + number_in(line, 4, 11)) % 10_000_000_000
  amount = number_in(line, 30, 39)
  if line.starts_with("627") { @debits += amount } else { @credits += amount }
}

// Returns the sums of each batch.
fn audit(contents: Str) -> List<Sums> {
  var batch = Sums {}, file = Sums {}, batches = List<Sums>()
  lines = contents.lines()
  for line in lines {
    if line.size != 94 { panic("wrong length: {line}") }
    if line.starts_with("6") {
      batch.add(line)
      file.add(line)
      if number_in(line, 88, 94) != file.entries { panic("wrong trace number: {line}") }
    } else if line.starts_with("8") {
      shown = Sums {
        entries: number_in(line, 5, 10),
        routing: number_in(line, 11, 20),
        debits: number_in(line, 21, 32),
        credits: number_in(line, 33, 44),
      }

      if shown != batch { panic("wrong batch control: {line}") }
      batches.push(batch)
      batch = Sums {}
    } else if line.starts_with("90") {
      shown = Sums {
        entries: number_in(line, 14, 21),
        routing: number_in(line, 22, 31),
        debits: number_in(line, 32, 43),
        credits: number_in(line, 44, 55),
      }

      if shown != file or number_in(line, 8, 13) * 10 != lines.size {
        panic("wrong file control: {line}")
      }
    }
  }

  batches
}

fn written(take file: FileLayout, records: [Record]) -> Text {
  start = Clock.monotonic()
  contents = Format(file).write(records, file_values()).text()
  Console.print("wrote {contents.size} bytes in {Clock.monotonic() - start}")
  contents
}

fn main() {
  records = List.filled_by(entry_count, index => entry_for(index, 22, index % 5000 * 100))
  plain = audit(written(ach.file_layout(), records))
  batch_sizes = plain.map(batch => batch.entries)
  if batch_sizes != [999_999, 1] { panic("wrong batches: {batch_sizes}") }

  // An offset holds less than 100 million dollars, and the entries come to almost 2,500 million.
  balanced = audit(written(ach.file_layout(funding()), records))
  if balanced.size != 25
      or balanced.any(batch => batch.debits != batch.credits)
      or balanced.sum(batch => batch.entries - 1) != entry_count
      or balanced.sum(batch => batch.credits) != plain.sum(batch => batch.credits) {
    panic("wrong balanced batches: {balanced}")
  }
}
