import fixedwidth { FileLayout, Group, Record, max_count, number, text, whole }
import ./support/helpers { layout, misfits_in }

test "one call reports every kind of misfit, in order" {
  file = FileLayout {
    values: ["day"],
    limits: [max_count(1)],
    groups: [
      Group { name: "batch", keys: ["bank"], header: layout("header", 1, [text("bank", 1, 1)]) },
    ],
    details: [layout("item", 2, [number("amount", 1, 2)])],
    trailer: layout("trailer", 2, [number("total", 1, 1).total("amount"), text("day", 2, 2)]),
  }

  records = [(100, "B"), (10, "A"), (-1, "AA")].map(((n, bank)) => Record("item", [
    ("amount", whole(n)),
    ("bank", :text(bank)),
  ]))
  expect misfits_in(file, records, [("day", :text("1")), ("day", :text("2"))]) == [
    "file, day: was given more than once",
    "records[0], item, amount: needs 3 columns, and has 2",
    "records[2], item, amount: is negative, and the field has no sign",
    "group from records[2], header, bank: needs 2 columns, and has 1",
    "file, trailer, total: needs 2 columns, and has 1",
    "file, count: is beyond its limit of 1",
  ]
}

test "a number that fits its columns but not an Int is reported" {
  file = FileLayout { details: [layout("item", 30, [number("n", 1, 30, places: 2)])] }
  expect misfits_in(file, [Record("item", [("n", whole(Int.max_value()))])])
    == ["records[0], item, n: is too large for an Int, once it has the field's decimal places"]
}
