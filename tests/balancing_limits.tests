// A limit counts the balancing lines. One on a total also holds for the caller's own records alone.
import fixedwidth { FileLayout, Group, literal, max_count, max_total, number, whole }
import ./support/balanced_formats { batch, credits, journal, post, transfers }
import ./support/helpers { layout, lines_of, misfits_in }
import ./support/ledgers { Usd, contra, ledger, payments }

const two_batches: List<Text> = [
  "C010101", "C020102", "D030903", "T030300301", "C030104", "D030905", "T020300300",
]

fn with_most_details(most: Int) -> FileLayout {
  FileLayout { ..transfers(), groups: [Group { ..batch(), limits: [max_count(most)] }] }
}

test "a limit on a count leaves room for the offset" {
  expect lines_of(with_most_details(3), credits([10, 20, 30])) == two_batches
}

test "a record that leaves no room in an empty batch is reported" {
  expect misfits_in(with_most_details(1), credits([10]))
    == ["group from records[0], batch, count: is beyond its limit of 1"]
}

test "a limit on a total includes the offset" {
  var file = transfers()
  file.groups[0].limits = [max_total("amount", whole(1000))]
  expect lines_of(file, credits([300, 200, 1]))
    == ["C300101", "C200102", "D500903", "T035005001", "C001104", "D001905", "T020010010"]
}

test "a section leaves room for the offsets of its batches" {
  var file = with_most_details(3)
  trailer = layout("section end", 3, [literal(1, 1, "S"), number("details", 2, 3).count()])
  file.groups.insert(0, Group { name: "section", trailer, limits: [max_count(5)] })
  expect lines_of(file, credits([10, 20, 30, 40]))
    == two_batches + ["S05", "C040106", "D040907", "T020400400", "S02"]
}

test "a line that's left out needs no room" {
  var file = journal(:leading)
  file.groups[0].limits = [max_count(2)]
  expect lines_of(file, [post("OPS", 5), post("OPS", -5), post("OPS", 1)])
    == ["P+05", "P-05", "T+00", "P+01", "X-01OPS", "T+00"]
}

test "a limit can select a balancing line by the key that it shows" {
  var file = journal(:leading)
  file.groups[0].balancing[0].fields[1].name = "net"
  file.groups[0].trailer = layout("trailer", 1, [literal(1, 1, "T")])
  file.groups[0].limits = [max_total("net", whole(10), :having("dept", ["LAB"]))]
  expect lines_of(file, [post("OPS", 6), post("OPS", 6), post("LAB", 6), post("LAB", 6)])
    == ["P+06", "P+06", "X-12OPS", "T", "P+06", "X-06LAB", "T", "P+06", "X-06LAB", "T"]
}

type Posting = Int where -99 <= it <= 99
type Most = Int where 2 <= it <= 6

test "any journal is written whole, and each batch comes to zero within its limit" (
  postings: List<(Bool, Posting)>,
  most: Most,
) {
  var file = journal(:leading)
  file.groups[0].limits = [max_count(most)]
  records = postings.map(((is_lab, amount)) => post(if is_lab { "LAB" } else { "OPS" }, amount))
  lines = lines_of(file, records)
  expect lines.count(line => line.starts_with("P")) == records.size
  for batch_lines in lines.split_where(line => line.starts_with("T")) {
    expect batch_lines.size <= most
    expect batch_lines.sum(line => line[1..4].to_int() else panic("a line has an amount")) == 0
  }
}

type Limited = batch | file

// Each batch ends with a contra. Either it or the file is limited to a total of 1,000.
fn limited_ledger(limited: Limited, is_reversed: Bool) -> FileLayout {
  amount = number("amount", 2, 7, sign: :minus)
  var file = ledger(amount, amount.total("amount"))
  file.groups[0].balancing = [contra(amount, is_reversed)]
  edit limits = if limited is :batch { file.groups[0].limits } else { file.limits }
  limits.push(max_total("amount", whole(1000)))
  file
}

fn written(limited: Limited, is_reversed: Bool, amounts: [Usd]) -> Text {
  lines_of(limited_ledger(limited, is_reversed), payments(amounts)).join(" ")
}

test written {
  :batch, true, [900, 900, 900]  =>
    "P000900 X-00900 T000000 P000900 X-00900 T000000 P000900 X-00900 T000000"
  :batch, true, [600, 400, 1]    => "P000600 P000400 X-01000 T000000 P000001 X-00001 T000000"
  :batch, true, [-600, -400, -1] => "P-00600 P-00400 X001000 T000000 P-00001 X000001 T000000"
  :batch, true, [1001, -1]       => "P001001 P-00001 X-01000 T000000"
  :file, true, [600, 400]        => "P000600 P000400 X-01000 T000000"
  :batch, false, [300, 200, 100] => "P000300 P000200 X000500 T001000 P000100 X000100 T000200"
}

test "a payment that's beyond a batch's limit is reported once, with either contra" {
  expect misfits_in(limited_ledger(:batch, each(true, false)), payments([each(Usd(1001), -1001)]))
    == ["group from records[0], batch, total of amount: is beyond its limit of 1000"]
}

test "payments that are beyond the file's limit are reported once, with either contra" {
  amounts = List.filled(each(2, 3), each(Usd(900), -900))
  expect misfits_in(limited_ledger(:file, each(true, false)), payments(amounts))
    == ["file, total of amount: is beyond its limit of 1000"]
}
