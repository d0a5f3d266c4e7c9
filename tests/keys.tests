// A record has to give each key, unless an optional field shows it.
import fixedwidth { Field, FileLayout, Group, Layout, Record, Value, literal, number, text, whole }
import ./support/helpers { layout, lines_of, misfits_in }

fn departments(key: Str, take pay: Layout, take header: Layout? = none) -> FileLayout {
  trailer = layout("subtotal", 8, [
    literal(1, 1, "T"),
    number("count", 2, 4).count(),
    number("total", 5, 8).total("amount"),
  ])

  FileLayout {
    details: [pay],
    groups: [Group { name: "department", keys: [key], header, trailer }],
  }
}

fn bare_pay() -> Layout {
  layout("pay", 8, [literal(1, 1, "D"), number("amount", 5, 8)])
}

fn full_pay() -> Layout { layout("pay", 8, bare_pay().fields + [text("dept", 2, 4)]) }

fn head(dept: Field) -> Layout { layout("head", 8, [literal(1, 1, "H"), dept]) }

fn pay(dept: Str?, amount: Int) -> Record {
  var values: List<(Text, Value)> = [("amount", whole(amount))]
  if dept is some(name) { values.push(("dept", :text(name))) }
  Record("pay", values)
}

fn all_assigned() -> List<Record> { [pay("OPS", 5), pay("LAB", 7), pay("OPS", 1)] }

fn two_unassigned() -> List<Record> { [pay("OPS", 5), pay(none, 7), pay(none, 1)] }

test "records that give their key get a subtotal for each value of it" {
  expect lines_of(departments("dept", full_pay()), all_assigned())
    == ["DOPS0005", "DOPS0001", "T0020006", "DLAB0007", "T0010007"]
}

test "a misspelled key is missing from every record" {
  expect misfits_in(departments("dpet", full_pay()), all_assigned()) == [
    "records[0], pay, dpet: has no value",
    "records[1], pay, dpet: has no value",
    "records[2], pay, dpet: has no value",
  ]
}

test "a key that its own field reports as missing is listed once" {
  records = [pay("OPS", 5), pay(none, 7), pay("OPS", 1)]
  expect misfits_in(departments("dept", full_pay()), records)
    == ["records[1], pay, dept: has no value"]
}

test "a key that no line shows has to be given" {
  expect misfits_in(departments("dept", bare_pay()), two_unassigned())
    == ["records[1], pay, dept: has no value", "records[2], pay, dept: has no value"]
}

test "a key that an optional field shows may be left out" {
  file = departments("dept", bare_pay(), head(text("dept", 2, 4).optional()))
  expect lines_of(file, two_unassigned())
    == ["HOPS    ", "D   0005", "T0010005", "H       ", "D   0007", "D   0001", "T0020008"]
}

test "a header that needs a missing key is reported after the records" {
  file = departments("dept", bare_pay(), head(text("dept", 2, 4)))
  expect misfits_in(file, two_unassigned()) == [
    "records[1], pay, dept: has no value",
    "records[2], pay, dept: has no value",
    "group from records[1], head, dept: has no value",
  ]
}

test "each missing key is listed, with the record's other misfits" {
  var file = departments("dept", bare_pay())
  file.groups.insert(0, Group { name: "region", keys: ["region"] })
  expect misfits_in(file, [pay(none, 12345)]) == [
    "records[0], pay, region: has no value",
    "records[0], pay, dept: has no value",
    "records[0], pay, amount: needs 5 columns, and has 4",
  ]
}

test "an empty text counts as giving a key" {
  expect lines_of(departments("dept", bare_pay()), [pay("", 5), pay("OPS", 7)])
    == ["D   0005", "T0010005", "D   0007", "T0010007"]
}

test "a following line can't give a record's key" {
  record = pay(none, 5).followed_by("pay", [("amount", whole(1)), ("dept", :text("OPS"))])
  expect misfits_in(departments("dept", bare_pay()), [record]) == [
    "records[0], pay, dept: has no value",
    "records[0].details[1], pay, dept: isn't a value that can be given here",
  ]
}

test "only an unknown first layout keeps a record's keys from being checked" {
  records = [
    Record("bonus", []).followed_by("pay", [("amount", whole(1))]),
    pay(none, 5).followed_by("bonus", []),
  ]

  expect misfits_in(departments("dept", bare_pay()), records) == [
    "records[0], bonus: isn't the name of a detail layout",
    "records[1], pay, dept: has no value",
    "records[1].details[1], bonus: isn't the name of a detail layout",
  ]
}

test "a line that shows a missing key twice reports its two fields, and nothing more" {
  twice = layout("pay", 11, full_pay().fields + [text("dept", 9, 11)])
  expect misfits_in(departments("dept", twice), [pay(none, 5)])
    == ["records[0], pay, dept: has no value", "records[0], pay, dept: has no value"]
}

// What a line has under the name of the key "dept".
type Showing = nothing | required | optional | fixed | computed

fn showing(name: Str, how: Showing) -> Layout {
  dept = number("dept", 1, 1)
  layout(name, 1, match how {
    :nothing => []
    :required => [dept]
    :optional => [dept.optional()]
    :fixed => [dept.fixed(whole(1))]
    :computed => [dept.count()]
  })
}

test "whatever its lines show, a record needs a key unless an optional field shows it" {
  (first, following, unused) = (each(Showing.all), each(Showing.all), each(Showing.all))
  (header, inner_trailer) = (each(Showing.all), each(Showing.all))
  file = FileLayout {
    details: [showing("unused", unused), showing("first", first), showing("following", following)],
    groups: [
      Group { name: "department", keys: ["dept"], header: showing("header", header) },
      Group { name: "page", trailer: showing("trailer", inner_trailer) },
    ],
  }

  with_key = Record("first", [("dept", whole(0))]).followed_by("following", [])
  without_key = Record("first", []).followed_by("following", [])
  is_optional = [first, following, unused, header, inner_trailer].has(:optional)
  needs: List<(Bool, Text)> = [
    (first is :required or not is_optional, "records[1], first"),
    (following is :required, "records[1].details[1], following"),
    (header is :required, "group from records[1], header"),
    (inner_trailer is :required, "group from records[1], trailer"),
  ]

  expect misfits_in(file, [with_key, without_key, with_key])
    == needs.filter(need => need.0).map(need => "{need.1}, dept: has no value")
}
