// A record joins a group only if there's still room for the balancing lines.
import fixedwidth {
  Field, FileLayout, Format, Group, Record, Sign, literal, max_count, max_total, number, text,
  whole,
}
import ./support/helpers { layout, lines_of, misfits_in }
import ./support/balanced_formats { balancing, batch, code, credits, journal, pay, post, transfers }

const two_batches: List<Text> = [
  "C010101", "C020102", "D030903", "T030300301", "C030104", "D030905", "T020300300",
]

fn with_most_details(most: Int) -> FileLayout {
  FileLayout { ..transfers(), groups: [Group { ..batch(), limits: [max_count(most)] }] }
}

test "a limit on a count leaves room for the offset" {
  expect lines_of(with_most_details(3), credits([10, 20, 30])) == two_batches
}

test "a record that leaves no room in an empty batch is reported" {
  expect misfits_in(with_most_details(1), credits([10]))
    == ["group from records[0], batch, count: is beyond its limit of 1"]
}

test "a limit on a total includes the offset" {
  var file = transfers()
  file.groups[0].limits = [max_total("amount", whole(1000))]
  expect lines_of(file, credits([300, 200, 1]))
    == ["C300101", "C200102", "D500903", "T035005001", "C001104", "D001905", "T020010010"]
}

test "a section leaves room for the offsets of its batches" {
  var file = with_most_details(3)
  trailer = layout("section end", 3, [literal(1, 1, "S"), number("details", 2, 3).count()])
  file.groups.insert(0, Group { name: "section", trailer, limits: [max_count(5)] })
  expect lines_of(file, credits([10, 20, 30, 40]))
    == two_batches + ["S05", "C040106", "D040907", "T020400400", "S02"]
}

test "a batch ends before its amount would overflow" {
  records = [post("OPS", 60), post("LAB", 7), post("OPS", -2), post("LAB", -7), post("OPS", 50)]
  expect lines_of(journal(:leading), records)
    == ["P+60", "P-02", "X-58OPS", "T+00", "P+50", "X-50OPS", "T+00", "P+07", "P-07", "T+00"]
}

// Returns the lines of a journal that has no trailer, so that only its contra can start a batch.
fn contras(sign: Sign, amounts: [Int]) -> Text {
  var file = journal(sign)
  file.groups[0].trailer = none
  lines_of(file, amounts.map(amount => post("A", amount))).map(line => line[..4]).join(" ")
}

test contras {
  :minus, [98, 1, 1]                => "P+98 P+01 X-99 P+01 X-01"
  :minus, [-98, -1, -1]             => "P-98 P-01 P-01 X100"
  :unsigned, [99, 99, -99, -99, -1] => "P+99 P+99 P-99 P-99 P-01 X001"
}

test "a negative amount with no sign is reported once, when its batch ends" {
  expect misfits_in(journal(:unsigned), [post("OPS", 60), post("OPS", -2), post("OPS", 5)])
    == ["group from records[0], contra, amount: is negative, and the field has no sign"]
}

test "while an amount is negative with no sign, a total has to fit without it" {
  records = [60, 50, -99, -20].map(amount => post("OPS", amount))
  expect misfits_in(journal(:unsigned), records)
    == ["group from records[0], contra, amount: is negative, and the field has no sign"]
}

test "a line that's left out needs no room" {
  var file = journal(:leading)
  file.groups[0].limits = [max_count(2)]
  expect lines_of(file, [post("OPS", 5), post("OPS", -5), post("OPS", 1)])
    == ["P+05", "P-05", "T+00", "P+01", "X-01OPS", "T+00"]
}

test "an amount that's too much for one record is reported, unless the next brings it back" {
  var file = journal(:leading)
  file.groups[0].balancing[0].fields[1].last = 3
  expect misfits_in(file, [post("OPS", 60)])
    == ["group from records[0], contra, amount: needs 3 columns, and has 2"]
  expect lines_of(file, [post("OPS", 60), post("OPS", -55)]) == ["P+60", "P-55", "X-5 OPS", "T+00"]
}

test "a limit can select a balancing line by the key that it shows" {
  var file = journal(:leading)
  file.groups[0].balancing[0].fields[1].name = "net"
  file.groups[0].trailer = layout("trailer", 1, [literal(1, 1, "T")])
  file.groups[0].limits = [max_total("net", whole(10), :having("dept", ["LAB"]))]
  expect lines_of(file, [post("OPS", 6), post("OPS", 6), post("LAB", 6), post("LAB", 6)])
    == ["P+06", "P+06", "X-12OPS", "T", "P+06", "X-06LAB", "T", "P+06", "X-06LAB", "T"]
}

test "a batch ends before a total on its balancing line would overflow" {
  var file = transfers()
  file.groups[0].balancing[0].fields[3] = number("again", 6, 7).total("amount")
  expect lines_of(file, credits([60, 39, 1])).filter(line => line.starts_with("D"))
    == ["D099999", "D001901"]
}

test "a section stays open if a new batch would bring it back in range" {
  var file = transfers()
  file.groups[0].balancing[0].fields[2] = number("bank", 5, 5, sign: :overpunch).fixed(whole(-9))
  file.groups[0].trailer = none
  banks = number("banks", 2, 2, sign: :overpunch).total("bank")
  trailer = layout("section end", 2, [literal(1, 1, "S"), banks])
  file.groups.insert(0, Group { name: "section", trailer })
  record = Record("pay", [("code", :text("C")), ("amount", whole(1)), ("bank", whole(6))])
  expect lines_of(file, List.filled(4, record)).map(line => line[..1]).join("") == "CCCDCDS"
}

type Posting = Int where -99 <= it <= 99
type Most = Int where 2 <= it <= 6

test "any journal is written whole, and each batch comes to zero within its limit" (
  postings: List<(Bool, Posting)>,
  most: Most,
) {
  var file = journal(:leading)
  file.groups[0].limits = [max_count(most)]
  records = postings.map(((is_lab, amount)) => post(if is_lab { "LAB" } else { "OPS" }, amount))
  lines = lines_of(file, records)
  expect lines.count(line => line.starts_with("P")) == records.size
  for batch_lines in lines.split_where(line => line.starts_with("T")) {
    expect batch_lines.size <= most
    expect batch_lines.sum(line => line[1..4].to_int() else panic("a line has an amount")) == 0
  }
}
