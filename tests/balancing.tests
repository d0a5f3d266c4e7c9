// What a balancing line shows, where it goes, and what covers it.
import fixedwidth {
  Blocks, FileLayout, Format, Place, Record, Selection, literal, max_count, number, text, whole,
}
import ./support/helpers { layout, lines_of, misfits_in }
import ./support/ledgers { contra, ledger, lettered, payments }
import ./support/balanced_formats {
  balancing, code, credits, journal, offset, pay, post, transfers,
}

test "a batch ends with its offset, which its trailer covers" {
  expect lines_of(transfers(), credits([100, 250]))
    == ["C100101", "C250102", "D350903", "T033503501"]
}

test "a record can't use a balancing layout" {
  expect misfits_in(transfers(), [Record("offset", [])])
    == ["records[0], offset: isn't the name of a detail layout"]
}

test "balancing lines come in order, leave each other out, and are left out at zero" {
  var file = transfers()
  back = balancing("back", "C", number("amount", 2, 4).balance("amount", code("D")))
  file.groups[0].balancing.push(back)
  expect lines_of(file, [pay("C", 100), pay("D", 30)])
    == ["C100101", "D030102", "D100903", "C030904", "T041301300"]
  expect lines_of(file, [pay("D", 30)]) == ["D030101", "C030902", "T020300300"]
}

test "the file can have a balancing line" {
  var file = FileLayout { ..transfers(), balancing: [offset()] }
  file.groups[0].balancing = []
  file.groups[0].limits = [max_count(2)]
  expect lines_of(file, credits([10, 20, 30]))
    == ["C010101", "C020102", "T020300002", "C030103", "T010300001", "D060904"]
  expect misfits_in(file, credits([600, 500]))
    == ["file, offset, amount: needs 4 columns, and has 3"]
  expect lines_of(file, []).is_empty()
}

test "an amount leaves out the balancing lines of inner groups" {
  all = balancing("all", "A", number("amount", 2, 4).balance("amount"))
  file = Format(FileLayout { ..transfers(), balancing: [all] }).write(credits([10, 20]))
  expect file.lines[2..].map(line => (line.place, line.layout, line.text)) == [
    (Place.group(0), "offset", "D030903"),
    (:group(0), "trailer", "T030300301"),
    (:file, "all", "A030904"),
  ]
}

test "a contra brings a journal to zero, and shows its key" {
  expect lines_of(journal(:leading), [post("OPS", 60), post("LAB", -7), post("OPS", -2)])
    == ["P+60", "P-02", "X-58OPS", "T+00", "P-07", "X+07LAB", "T+00"]
}

test "a negative amount with no sign is reported" {
  expect misfits_in(journal(:unsigned), [post("OPS", 60)])
    == ["group from records[0], contra, amount: is negative, and the field has no sign"]
}

test "a line that's left out has no misfits" {
  expect lines_of(journal(:leading), [post("SALES", 7), post("SALES", -7)])
    == ["P+07", "P-07", "T+00"]
}

test "a balancing line's misfits come after the trailers', and before the limits'" {
  var file = journal(:unsigned)
  file.limits = [max_count(1)]
  file.groups[0].trailer =
    layout("trailer", 2, [text("dept", 1, 1), number("total", 2, 2).total("amount")])

  // The total is too long because the amount that doesn't fit isn't added to it.
  expect misfits_in(file, [post("SALES", 60)]) == [
    "group from records[0], trailer, dept: needs 5 columns, and has 1",
    "group from records[0], contra, dept: needs 5 columns, and has 3",
    "group from records[0], contra, amount: is negative, and the field has no sign",
    "group from records[0], trailer, total: needs 2 columns, and has 1",
    "file, count: is beyond its limit of 1",
  ]
}

test "a balancing line takes a file value, and its optional field makes a key optional" {
  var file = FileLayout { ..journal(:leading), values: ["book"] }
  file.groups[0].balancing[0].fields[0] = text("book", 1, 1)
  file.groups[0].balancing[0].fields[2] = text("dept", 5, 7).optional()
  expect lines_of(file, [Record("post", [("amount", whole(5))])], [("book", :text("B"))])
    == ["P+05", "B-05   ", "T+00"]
}

test "a count or a total on a balancing line covers just that line" {
  n = number("n", 6, 7)
  (field, shown) = each(
    (n.count(), "01"),
    (n.count(:lines), "01"),
    (n.count(:named(["pay"])), "00"),
    (n.total("amount"), "30"),
    (n.total("amount", code("C")), "00"),
    (n.hash_total("bank"), "09"),
    (n.sequence(:record, Selection.details), "01"),
    (n.sequence(:group("batch"), Selection.details), "03"),
    (n.sequence(), "01"),
  )

  var file = transfers()
  file.groups[0].balancing[0].fields[3] = field
  expect lines_of(file, credits([10, 20]))[2] == "D0309{shown}"
}

test "the file counts a balancing line as a line, by its name and by its key, and in its blocks" {
  file = FileLayout {
    ..journal(:leading),
    trailer: layout("end", 4, [
      number("lines", 1, 1).count(:lines),
      number("contras", 2, 2).count(:named(["contra"])),
      number("labs", 3, 3).count(:having("dept", ["LAB"])),
      number("blocks", 4, 4).block_count(),
    ]),
    blocks: Blocks { lines: 2, filler: layout("filler", 1, [literal(1, 1, "9")]) },
  }

  expect lines_of(file, [post("OPS", 1), post("LAB", 2)])[6..] == ["7214", "9"]
}

test "an amount can be beyond an Int, as a total can" {
  amount = number("amount", 1, 20)
  file = FileLayout {
    details: [layout("item", 20, [amount])],
    balancing: [layout("sum", 20, [amount.balance("amount")])],
    trailer: layout("end", 20, [amount.total("amount")]),
  }

  records = List.filled(2, Record("item", [("amount", whole(Int.max_value()))]))
  expect lines_of(file, records)[2..] == ["18446744073709551614", "36893488147419103228"]
}

test "contras on both a batch and the file offset the same records twice" {
  amount = number("amount", 2, 4, sign: :minus)
  var file = ledger(amount, amount.total("amount"))
  file.groups[0].balancing = [contra(amount)]
  file.balancing = [lettered("net", "Y", [amount.balance("amount", is_reversed: true)])]
  file.trailer = lettered("end", "Z", [amount.total("amount")])
  expect lines_of(file, payments([10, 5])) == ["P010", "P005", "X-15", "T000", "Y-15", "Z-15"]
}
