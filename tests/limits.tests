// The limits that a group or the file declares. balancing_limits.tests adds balancing lines to
// them.
import fixedwidth {
  FileLayout, Group, Limit, Record, amount, literal, max_count, max_total, number, text, whole,
}
import ./support/helpers { layout, lines_of, misfits_in, mistakes_in }
import ./support/ledgers { ledger, payments }

type Usd = Decimal(2)
type Mills = Decimal(3)

fn limited(take limits: List<Limit>) -> FileLayout {
  FileLayout {
    groups: [Group { name: "batch", header: layout("header", 1, [literal(1, 1, "|")]), limits }],
    details: [layout("item", 5, [text("code", 1, 1), number("amount", 2, 5, 2, :minus)])],
  }
}

fn item(code: Str, dollars: Usd) -> Record {
  Record("item", [("code", :text(code)), ("amount", amount(dollars))])
}

// Returns the codes of the records, with a bar before each batch.
fn batches(take limits: List<Limit>) -> Text {
  records = [item("a", 1), item("b", 1.5), item("a", 0.01), item("b", -2.5), item("b", -2.5)]
  lines_of(limited(limits), records).map(line => line[..1]).join("")
}

test batches {
  []                                      => "|ababb"
  [max_count(2)]                          => "|ab|ab|b"
  [max_count(4, :lines)]                  => "|aba|bb"
  [max_count(1, :having("code", ["b"]))]  => "|aba|b|b"
  [max_total("amount", amount(Usd(2.5)))] => "|ab|ab|b"
  [max_total("amount", whole(3))]         => "|ababb"
  [max_total("amount", whole(3)), max_count(4)] => "|abab|b"
}

test "a group can limit the groups inside it" {
  var file = limited([max_count(1)])
  header = layout("lot header", 1, [literal(1, 1, "L")])
  file.groups.insert(0, Group { name: "lot", header, limits: [max_count(2, :named(["batch"]))] })
  expect lines_of(file, List.filled(3, item("a", 1))).map(line => line[..1]).join("") == "L|a|aL|a"
}

test "a record that's beyond a limit by itself is refused" {
  file = limited([max_total("amount", amount(Usd(2.5)))])
  expect misfits_in(file, [item("a", 1), item("a", each(Usd(2.51), -9)), item("a", 0)])
    == ["group from records[1], batch, total of amount: is beyond its limit of 2.5"]
}

test "a file that's beyond a limit is refused" {
  file = FileLayout { ..limited([max_count(1)]), limits: [max_count(2, :named(["batch"]))] }
  expect misfits_in(file, List.filled(2, item("a", 1))).is_empty()
  expect misfits_in(file, List.filled(3, item("a", 1))) == ["file, count: is beyond its limit of 2"]
}

test "a limit of zero rules out what it selects" {
  file = limited([max_count(0, :having("code", ["b"]))])
  expect misfits_in(file, [item("a", 1)]).is_empty()
  expect misfits_in(file, [item("b", 1)])
    == ["group from records[0], batch, count: is beyond its limit of 0"]
}

test "a limit has to make sense" {
  limits: List<Limit> = [
    max_count(-1),
    max_total("amount", :text("5")),
    max_total("amount", amount(Mills(0.001))),
    max_total("sum", whole(5)),
  ]

  problems = [
    "limit on count: can't be negative",
    "limit on total of amount: must be a number",
    "limit on total of amount: has more decimal places than what it measures",
    "limit on total of sum: no selected detail layout has a field sum",
  ]

  expect mistakes_in(limited(limits)) == problems.map(problem => "batch, {problem}")
  expect mistakes_in(FileLayout { ..limited([]), limits })
    == problems.map(problem => "file, {problem}")
}

test "groups are split at every level, however deep" {
  names = ["A", "B", "C", "D"]
  var file = limited([])
  file.groups = List.filled_by(names.size, at => Group {
    name: names[at],
    header: layout("{names[at]} header", 1, [literal(1, 1, names[at])]),
    limits: [max_count(2, :named([names.get(at + 1) else "item"]))],
  })

  expect lines_of(file, List.filled(17, item("x", 1))).map(line => line[..1]).join("")
    == "ABCDxxDxxCDxxDxxBCDxxDxxCDxxDxxABCDx"
}

test "a limit can end a batch on one side of zero, and the total's field on the other" {
  signed = number("amount", 2, 4, sign: :minus)
  var file = ledger(signed, signed.total("amount"))
  file.groups[0].limits = [max_total("amount", whole(500))]
  expect lines_of(file, payments([300, 200, 1])) == ["P300", "P200", "T500", "P001", "T001"]
  expect lines_of(file, payments([-60, -39, -1])) == ["P-60", "P-39", "T-99", "P-01", "T-01"]
}

test "a limit can split a balanced journal into batches that aren't balanced" {
  signed = number("amount", 2, 5, sign: :minus)
  var file = ledger(signed, signed.total("amount"))
  file.groups[0].limits = [max_total("amount", whole(1000))]
  expect lines_of(file, payments([600, 600, -600, -600]))
    == ["P0600", "T0600", "P0600", "P-600", "P-600", "T-600"]
}
