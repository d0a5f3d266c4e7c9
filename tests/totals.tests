import fixedwidth {
  Field, FileLayout, Group, Number, Record, Selection, literal, number, text, whole,
}
import ./support/helpers { layout, lines_of, misfits_in, mistakes_in }

// The file's trailer has only the field that's given.
fn branches(take last_field: Field) -> FileLayout {
  FileLayout {
    groups: [
      Group {
        name: "batch",
        keys: ["branch"],
        header: layout("batch header", 4, [
          text("branch", 1, 1),
          number("entries", 3, 4).count(:named(["entry"])),
        ]),
        trailer: layout("batch trailer", 10, [
          number("debits", 1, 5, 2, :minus).total("amount", :having("code", ["D ", "DD"])),
          number("lines", 9, 10).count(:lines),
        ]),
      },
    ],
    details: [
      layout("entry", 8, [
        text("code", 1, 2),
        number("amount", 3, 6, 2, :minus).optional(),
        number("notes", 8, 8).count(:named(["note"])),
      ]),
      layout("note", 1, [literal(1, 1, "n")]),
    ],
    trailer: layout("trailer", 4, [last_field]),
  }
}

fn entry(branch: Str, code: Str, cents: Int) -> Record {
  Record("entry", [
    ("branch", :text(branch)),
    ("code", :text(code)),
    ("amount", :number(Number(cents, 2))),
  ])
}

fn entries() -> List<Record> {
  [
    entry("A", "D", 1000).followed_by("note", []).followed_by("note", []),
    entry("B", "C", 50),
    entry("A", "C", 300),
    entry("A", "DD", -1),
    Record("entry", [("branch", :text("B")), ("code", :text("D"))]),
  ]
}

fn net() -> Field { number("net", 1, 4, 2).total("amount") }

test "counts and totals cover their own record, group or file" {
  expect lines_of(branches(net()), entries()) == [
    "A 03",
    "D 1000 2",
    "n",
    "n",
    "C 0300 0",
    "DD-001 0",
    "00999   07",
    "B 02",
    "C 0050 0",
    "D      0",
    "00000   04",
    "1349",
  ]
}

test "a selection decides what's counted" {
  (field, expected) = each(
    (number("n", 1, 4).count(), "0007"),
    (number("n", 1, 4).count(:lines), "0012"),
    (number("n", 1, 4).count(:named(["batch"])), "0002"),
    (number("n", 1, 4).count(:named(["note", "batch trailer"])), "0004"),
    (number("n", 1, 4).count(:having("code", ["C "])), "0002"),
    (number("n", 1, 4, 2).total("amount", :having("code", ["C "])), "0350"),
    (number("n", 1, 4, 2).total("amount", :lines), "1349"),
  )

  expect lines_of(branches(field), entries()).last() == expected
}

test "a file without records has totals of zero" {
  expect lines_of(branches(net()), []) == ["0000"]
}

test "a file's total that doesn't fit is reported" {
  expect misfits_in(branches(net()), [entry("A", "C", 9999), entry("A", "C", 1)])
    == ["file, trailer, net: needs 5 columns, and has 4"]
  expect misfits_in(branches(net()), [entry("A", "C", -1)])
    == ["file, trailer, net: is negative, and the field has no sign"]
}

test "an amount that doesn't fit its own field isn't blamed on the totals too" {
  expect misfits_in(branches(net()), [entry("A", "D", 100_000)])
    == ["records[0], entry, amount: needs 6 columns, and has 4"]
}

test "a total may be larger than an Int" {
  file = FileLayout {
    details: [layout("item", 19, [number("n", 1, 19)])],
    trailer: layout("trailer", 45, [number("total", 1, 45, padding: :spaces).total("n")]),
  }

  largest = Record("item", [("n", whole(Int.max_value()))])
  expect lines_of(file, [largest, largest, largest])[3].trim() == "27670116110564327421"
}

test "a measure that would miss what it's meant for is refused" {
  n = number("n", 1, 4)
  (field, problem) = each(
    (number("n", 1, 4, 2, :minus).hash_total("amount"), "a hash total can't have a sign"),
    (text("n", 1, 4).count(), "only a number field can be computed"),
    (number("n", 1, 4, 1).count(), "has 1 decimal places, and what it measures has 0"),
    (number("n", 1, 4, 1).sequence(), "has 1 decimal places, and what it measures has 0"),
    (n.total("amount"), "has 0 decimal places, and what it measures has 2"),
    (n.total("amonut"), "no selected detail layout has a field amonut"),
    (n.total("code"), "code isn't a number in entry"),
    (n.total("notes"), "notes is computed, so it can't be added up"),
    (
      n.total("amount", :named(["entry", "note"])),
      "note isn't a detail layout with a field amount",
    ),
    (n.count(:named(["entyr"])), "entyr isn't a layout or a group"),
    (n.count(:having("branch", ["A"])), "no detail layout has a field branch"),
    (n.count(:having("notes", ["0"])), "notes is computed, so it can't select lines"),
    (n.count(:having("code", ["D"])), `"D" has to fill the columns of code, with any padding`),
  )

  expect mistakes_in(branches(field)) == ["trailer, n: {problem}"]
}

test "fields with different decimal places can't share a total" {
  var file = branches(net())
  file.details.push(layout("fee", 3, [number("amount", 1, 3)]))
  expect mistakes_in(file)
    == ["trailer, net: the fields called amount differ in their decimal places"]
}

type Account = Int where 0 <= it <= 99

test "a list selects each line once, in any order and with any repeats" (
  first: Account,
  more: List<Account>,
) {
  listed = [first] + more
  of = Selection.having("account", listed.map(account => account.zero_pad(2)))
  file = FileLayout {
    details: [layout("post", 2, [number("account", 1, 2)])],
    trailer: layout("end", 4, [number("sum", 1, 4).total("account", of)]),
  }

  accounts = List.filled_by(100, account => account)
  lines = lines_of(file, accounts.map(account => Record("post", [("account", whole(account))])))
  expect lines[100] == accounts.filter(it => listed.any(account => account == it)).sum().zero_pad(4)
}
