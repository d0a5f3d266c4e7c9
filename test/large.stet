// Writes an ACH file with one entry more than a batch can count, and audits its text as a bank
// would.
import fixedwidth { Format, Record, Value, whole }
import time
import ../demo/ach

const entry_count = 1_000_000

data Sums { entries: Int = 0, routing: Int = 0, credits: Int = 0 }

fn entry(index: Int, today: time.Date) -> Record {
  Record("entry", [
    ("purpose", :text("PAYROLL")),
    ("effective", :date(today)),
    ("code", whole(22)),
    ("routing", whole(98_000_000 + index)),
    ("check digit", whole(index % 10)),
    ("account", :text("{index}")),
    ("amount", whole(index % 5000)),
    ("name", :text("EMPLOYEE {index}")),
  ])
}

fn number_in(line: Str, first: Int, last: Int) -> Int {
  line[first - 1..last].parse_digits(10) else panic("not a number: {line}")
}

fn Sums.add(edit self, line: Str) {
  @entries += 1
  @routing = (@routing + number_in(line, 4, 11)) % 10_000_000_000
  @credits += number_in(line, 30, 39)
}

// Returns the number of entries in each batch.
fn audit(contents: Str) -> List<Int> {
  var batch = Sums {}, file = Sums {}, batch_sizes = List<Int>()
  lines = contents.lines()
  for line in lines {
    if line.size != 94 { panic("wrong length: {line}") }
    if line.starts_with("6") {
      batch.add(line)
      file.add(line)
      if number_in(line, 88, 94) != file.entries { panic("wrong trace number: {line}") }
    } else if line.starts_with("8") {
      shown = Sums {
        entries: number_in(line, 5, 10),
        routing: number_in(line, 11, 20),
        credits: number_in(line, 33, 44),
      }

      if shown != batch { panic("wrong batch control: {line}") }
      batch_sizes.push(batch.entries)
      batch = Sums {}
    } else if line.starts_with("90") {
      shown = Sums {
        entries: number_in(line, 14, 21),
        routing: number_in(line, 22, 31),
        credits: number_in(line, 44, 55),
      }

      if shown != file or number_in(line, 8, 13) * 10 != lines.size {
        panic("wrong file control: {line}")
      }
    }
  }

  batch_sizes
}

fn main() {
  today = time.Date.of(2027, 1, 7) else panic("that's a date")
  values: List<(Text, Value)> = [
    ("bank routing", :text("123456780")),
    ("bank id", :text("12345678")),
    ("bank name", :text("BANK")),
    ("company id", :text("1987654321")),
    ("company", :text("COMPANY")),
    ("created", :date(today)),
  ]

  records = List.filled_by(entry_count, index => entry(index, today))
  start = Clock.monotonic()
  contents = Format(ach.file_layout()).write(records, values).text()
  Console.print("wrote {contents.size} bytes in {Clock.monotonic() - start}")

  batch_sizes = audit(contents)
  if batch_sizes != [999_999, 1] { panic("wrong batches: {batch_sizes}") }
}
