// Writes a ledger of a million postings with decimal marks, and audits its text. The postings have
// a comma and the totals a point, and each batch has to be as full as its total allows.
import fixedwidth { FileLayout, Format, Group, Layout, Number, Record, literal, number }

const posting_count = 1_000_000
const most_cents = 999_999_99

fn ledger() -> FileLayout {
  posting = number("amount", 2, 8, 2, :minus, :spaces, :comma)
  total = number("total", 2, 10, 2, mark: :point).total("amount")
  trailer = Layout { name: "trailer", length: 10, fields: [literal(1, 1, "T"), total] }
  FileLayout {
    details: [Layout { name: "posting", length: 8, fields: [literal(1, 1, "P"), posting] }],
    groups: [Group { name: "batch", trailer }],
  }
}

fn cents_of(index: Int) -> Int { index * 7919 % 100_000 }

fn cents_in(columns: Str, mark: Str) -> Int {
  (units, some(cents)) = columns.trim_start().cut_text(mark) else panic("no mark: {columns}")
  if units.is_empty() or cents.size != 2 { panic("misplaced mark: {columns}") }
  "{units}{cents}".parse_digits(10) else panic("not a number: {columns}")
}

fn main() {
  records = List.filled_by(posting_count, index => Record("posting", [
    ("amount", :number(Number(cents_of(index), 2))),
  ]))
  start = Clock.monotonic()
  contents = Format(ledger()).write(records).text()
  Console.print("wrote {contents.size} bytes in {Clock.monotonic() - start}")

  var done = 0, sum = 0
  for line in contents.lines() {
    if line.starts_with("P") {
      if cents_in(line[1..], ",") != cents_of(done) { panic("wrong posting: {line}") }
      sum += cents_of(done)
      done += 1
      continue
    }

    if cents_in(line[1..], ".") != sum { panic("wrong total: {line}") }
    if done < posting_count and sum + cents_of(done) <= most_cents { panic("had room: {line}") }
    sum = 0
  }

  if done != posting_count or sum != 0 { panic("the file ends early") }
}
