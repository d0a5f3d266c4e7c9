import fixedwidth {
  FileLayout, Format, Group, Number, Record, digits, literal, number, text, whole,
}
import ./support/helpers { layout, lines_of, misfits_in, mistakes_in }
import ./support/ledgers { ledger, lettered }

fn deliveries() -> FileLayout {
  FileLayout {
    values: ["day"],
    header: layout("start", 4, [literal(1, 1, "["), text("day", 2, 4)]),
    groups: [
      Group {
        name: "depot",
        keys: ["depot"],
        header: layout("depot start", 2, [literal(1, 1, "("), text("depot", 2, 2)]),
        trailer: layout("depot end", 1, [literal(1, 1, ")")]),
      },
      Group {
        name: "van",
        keys: ["van"],
        header: layout("van start", 3, [
          literal(1, 1, "<"),
          text("depot", 2, 2),
          text("van", 3, 3).optional(),
        ]),
      },
    ],
    details: [
      layout("parcel", 1, [text("id", 1, 1)]),
      layout("label", 6, [literal(1, 1, "+"), text("depot", 2, 2), text("day", 4, 6)]),
    ],
    trailer: layout("end", 1, [literal(1, 1, "]")]),
  }
}

fn parcel(id: Str, depot: Str, van: Str) -> Record {
  Record("parcel", [("id", :text(id)), ("depot", :text(depot)), ("van", :text(van))])
}

fn on_monday(records: [Record]) -> Text {
  lines_of(deliveries(), records, [("day", :text("Mon"))]).join("|")
}

test "records are gathered by their keys, in the order that those first appear" {
  records = [
    parcel("1", "S", "b"),
    parcel("2", "N", "a"),
    parcel("3", "S", "a"),
    parcel("4", "N", "b"),
    parcel("5", "S", "b"),
  ]

  expect on_monday(records) == "[Mon|(S|<Sb|1|5|<Sa|3|)|(N|<Na|2|<Nb|4|)|]"
}

test "a file without records has no groups" { expect on_monday([]) == "[Mon|]" }

test "a record's later lines stay with it, and can show its keys" {
  records = [
    parcel("1", "S", "a").followed_by("label", []),
    parcel("2", "N", "a"),
    parcel("3", "S", "a"),
  ]
  expect on_monday(records) == "[Mon|(S|<Sa|1|+S Mon|3|)|(N|<Na|2|)|]"
}

test "records that leave out an optional key are a group of their own" {
  unassigned = Record("parcel", [("id", :text("1")), ("depot", :text("S"))])
  expect on_monday([unassigned, parcel("2", "S", "a"), unassigned]) == "[Mon|(S|<S |1|1|<Sa|2|)|]"
}

test "equal numbers are one key, whatever their decimal places" {
  file = FileLayout {
    groups: [
      Group {
        name: "rate",
        keys: ["rate"],
        header: layout("rate start", 3, [number("rate", 1, 3, 2)]),
      },
    ],
    details: [layout("item", 1, [literal(1, 1, "x")])],
  }

  records = [Number(15, 1), Number(15, 2), Number(1500, 3)].map(rate => Record("item", [
    ("rate", :number(rate)),
  ]))
  expect lines_of(file, records) == ["150", "x", "x", "015", "x"]
}

test "headers report their misfits along with the details" {
  records = [
    parcel("1", "S", "a").followed_by("label", [("depot", :text("N"))]),
    parcel("22", "S", "bb"),
  ]

  expect misfits_in(deliveries(), records) == [
    "records[0].details[1], label, depot: isn't a value that can be given here",
    "records[0].details[1], label, day: has no value",
    "records[1], parcel, id: needs 2 columns, and has 1",
    "file, start, day: has no value",
    "group from records[1], van start, van: needs 2 columns, and has 1",
  ]
}

test "each line says what it belongs to" {
  file = Format(deliveries()).write([parcel("1", "S", "a")], [("day", :text("Mon"))])
  expect file.lines.map(line => (line.layout[..], line.place)) == [
    ("start", :file),
    ("depot start", :group(0)),
    ("van start", :group(0)),
    ("parcel", :record(0, 0)),
    ("depot end", :group(0)),
    ("end", :file),
  ]
}

test "a header can't show what its records don't all share" {
  var file = deliveries()
  file.groups[0].trailer = layout("depot end", 2, [text("van", 1, 1), text("id", 2, 2)])
  expect mistakes_in(file) == ["van", "id"].map(
    name => "depot end, {name}: isn't a file value, or a key of this group or one around it"
  )
}

test "groups and keys need names of their own" {
  var file = deliveries()
  file.groups.push(Group { name: "parcel", keys: ["day"] })
  expect mistakes_in(file) == [
    "parcel: more than one layout or group has this name",
    "day: more than one key or file value has this name",
  ]
}

test "records share a group only if all of its keys are equal" {
  header = layout("header", 3, [text("a", 1, 1), text("b", 2, 2), text("c", 3, 3)])
  file = FileLayout {
    groups: [Group { name: "batch", keys: ["a", "b", "c"], header }],
    details: [layout("item", 1, [literal(1, 1, ".")])],
  }

  records = ["xxx", "xxy", "xyx", "yxx", "xxy"].map(keys => Record("item", [
    ("a", :text(keys[0..1])),
    ("b", :text(keys[1..2])),
    ("c", :text(keys[2..3])),
  ]))
  expect lines_of(file, records).join(" ") == "xxx . xxy . . xyx . yxx ."
}

test "keys are compared before they're padded" {
  amount = number("amount", 2, 4, sign: :minus)
  var file = ledger(amount, amount.total("amount"))
  file.groups[0].keys = ["bank"]
  file.groups[0].header = lettered("head", "H", [digits("bank", 2, 4)])
  records = [(1, "7"), (2, "007"), (3, "7")].map(((n, bank)) => Record("pay", [
    ("amount", whole(n)),
    ("bank", :text(bank)),
  ]))
  expect lines_of(file, records) == ["H007", "P001", "P003", "T004", "H007", "P002", "T002"]
}
