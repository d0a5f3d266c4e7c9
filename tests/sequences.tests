import fixedwidth { Field, FileLayout, Group, Record, Selection, literal, number }
import ./support/helpers { layout, lines_of, misfits_in, mistakes_in }
import ./support/ledgers { ledger, lettered, payments }

// Every line is a letter and then the same field.
fn numbered(field: Field) -> FileLayout {
  FileLayout {
    groups: [
      Group {
        name: "batch",
        keys: ["key"],
        header: layout("header", 2, [literal(1, 1, "H"), field]),
        trailer: layout("trailer", 2, [literal(1, 1, "T"), field]),
      },
    ],
    details: [
      layout("item", 2, [literal(1, 1, "i"), field]),
      layout("note", 2, [literal(1, 1, "n"), field]),
    ],
  }
}

fn item(key: Str) -> Record { Record("item", [("key", :text(key))]) }

fn with_note(key: Str) -> Record { item(key).followed_by("note", []) }

fn n() -> Field { number("n", 2, 2) }

fn numbers_by(field: Field) -> Text {
  lines_of(numbered(field), [with_note("a"), with_note("b"), item("a")]).join(" ")
}

test numbers_by {
  n().sequence()                                => "H1 i1 n1 i2 T1 H2 i3 n2 T2"
  n().sequence(start: 0)                        => "H0 i0 n0 i1 T0 H1 i2 n1 T1"
  n().sequence(:group("batch"))                 => "H1 i1 n1 i2 T1 H1 i1 n1 T1"
  n().sequence(of: :lines)                      => "H1 i2 n3 i4 T5 H6 i7 n8 T9"
  n().sequence(of: :named(["batch"]), start: 5) => "H5 i5 n5 i5 T5 H6 i6 n6 T6"
  n().sequence(of: :named(["item"]))            => "H0 i1 n1 i2 T2 H2 i3 n3 T3"
  n().sequence(:group("batch"), :details)       => "H0 i1 n2 i3 T3 H0 i1 n2 T2"
}

test "a sequence can restart in each record" {
  var file = numbered(literal(2, 2, "-"))
  file.details[1].fields[1] = n().sequence(:record)
  records = [with_note("a").followed_by("note", []), with_note("a")]
  expect lines_of(file, records).join(" ") == "H- i- n1 n2 i- n1 T-"
}

test "a sequence never wraps around" {
  expect misfits_in(numbered(n().sequence(start: 8)), List.filled(4, item("a"))) == [
    "records[2], item, n: needs 2 columns, and has 1",
    "records[3], item, n: needs 2 columns, and has 1",
  ]
}

test "a sequence has to be inside what it restarts in" {
  problem = "n: can restart only in something that its line is inside"
  expect mistakes_in(numbered(n().sequence(:record))) == ["header, {problem}", "trailer, {problem}"]
  expect mistakes_in(numbered(n().sequence(:group("bacth"))))
    == ["item", "note", "header", "trailer"].map(name => "{name}, {problem}")
}

fn with_numbered_header(start: u64) -> FileLayout {
  amount = number("amount", 2, 4, sign: :minus)
  latest = number("n", 2, 4).sequence(of: Selection.details, start: start)
  FileLayout { ..ledger(amount, amount.total("amount")), header: lettered("start", "S", [latest]) }
}

test "before the first thing that it numbers, a sequence shows one less than its start" {
  expect lines_of(with_numbered_header(1), payments([5])) == ["S000", "P005", "T005"]
  expect misfits_in(with_numbered_header(0), payments([5]))
    == ["file, start, n: is negative, and the field has no sign"]
}
