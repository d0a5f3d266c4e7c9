import fixedwidth {
  FileLayout, Format, LineEnding, Record, amount, date, digits, literal, number, text, whole,
}
import time
import ./support/helpers { layout, lines_of, misfits_in }

type Usd = Decimal(2)
type Price = Usd where 0 <= it <= 100

fn remittances() -> FileLayout {
  FileLayout {
    values: ["sender"],
    details: [
      layout("payment", 28, [
        literal(1, 1, "P"),
        text("name", 2, 6, :cut),
        digits("account", 8, 11),
        number("amount", 12, 17, 2, :overpunch),
        date("due", 18, 23, :yymmdd).optional(:zeros),
        text("sender", 24, 26).optional(),
      ]),
      layout("note", 6, [literal(1, 1, "N"), text("note", 2, 6)]),
    ],
  }
}

fn payment(name: Str, account: Str, dollars: Usd) -> Record {
  Record("payment", [
    ("name", :text(name)),
    ("account", :text(account)),
    ("amount", amount(dollars)),
  ])
}

test "each field is written in its own columns" {
  due = time.Date.of(2027, 1, 8) else panic("that's a date")
  dated = Record("payment", [
    ("due", :date(due)),
    ("amount", whole(3)),
    ("account", :text("7")),
    ("name", :text("Bo")),
  ])

  records = [payment("Annette", "042", -12.5).followed_by("note", [("note", :text("rent"))]), dated]
  expect lines_of(remittances(), records, [("sender", :text("HQ"))])
    == [`PAnnet 004200125}000000HQ   `, "Nrent ", `PBo    000700030{270108HQ   `]
}

test "a Decimal with a range is an amount too" {
  price: Price = 3
  expect amount(price) == whole(3)
}

test "each line ends as the layout says" {
  (line_ending, expected) = each(
    (LineEnding.lf, "Na    \nNb    \n"),
    (:crlf, "Na    \r\nNb    \r\n"),
    (:nothing, "Na    Nb    "),
  )
  records = ["a", "b"].map(note => Record("note", [("note", :text(note))]))
  expect Format(FileLayout { ..remittances(), line_ending }).write(records).text() == expected
}

test "every field that wouldn't fit is reported" {
  records = [
    payment("Zoë", "12345", 10_000),
    payment("Al", "1", 1),
    payment("Bo", "x", 1).followed_by("note", [("note", :text("too long"))]),
  ]

  expect misfits_in(remittances(), records) == [
    "records[0], payment, name: has a character that isn't printable ASCII, at index 2",
    "records[0], payment, account: needs 5 columns, and has 4",
    "records[0], payment, amount: needs 7 columns, and has 6",
    "records[2], payment, account: must be one or more digits",
    "records[2].details[1], note, note: needs 8 columns, and has 5",
  ]
}

test "a value that's missing or would be lost is reported" {
  records = [
    Record("note", [("nope", :text("a"))]),
    Record("note", [("note", :text("a")), ("note", :text("b")), ("sender", :text("me"))]),
    Record("memo", []),
  ]

  expect misfits_in(remittances(), records, [("sendr", :text("HQ"))]) == [
    "file, sendr: isn't a value that can be given here",
    "records[0], note, nope: isn't a value that can be given here",
    "records[0], note, note: has no value",
    "records[1], note, note: was given more than once",
    "records[1], note, sender: isn't a value that can be given here",
    "records[2], memo: isn't the name of a detail layout",
  ]
}
