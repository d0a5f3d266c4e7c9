import fixedwidth {
  Field, FileLayout, Group, Layout, Record, Sign, literal, max_count, number, text, whole,
}
import ./support/helpers { layout, lines_of, misfits_in }
import ./support/ledgers { ledger, payments }

fn items() -> List<Layout> {
  [
    layout("item", 4, [number("amount", 1, 4, sign: :minus, padding: :spaces)]),
    layout("note", 1, [literal(1, 1, "n")]),
  ]
}

// A batch's trailer is an = and then the field.
fn batched(field: Field) -> FileLayout {
  FileLayout {
    groups: [
      Group { name: "batch", trailer: layout("trailer", field.last, [literal(1, 1, "="), field]) },
    ],
    details: items(),
  }
}

fn item(amount: Int) -> Record { Record("item", [("amount", whole(amount))]) }

fn written(take file: FileLayout, records: [Record]) -> Text {
  lines_of(file, records).map(line => line.trim()).join(" ")
}

fn two_column_totals(sign: Sign, amounts: [Int]) -> Text {
  written(batched(number("total", 2, 3, sign: sign).total("amount")), amounts.map(item))
}

test two_column_totals {
  :unsigned, [50, 49]         => "50 49 =99"
  :unsigned, [50, 49, 1, 99]  => "50 49 =99 1 =01 99 =99"
  :unsigned, [-3, 10, -15, 9] => "-3 10 -15 9 =01"
  :minus, [-5, -4, -1]        => "-5 -4 =-9 -1 =-1"
  :trailing, [9, 1, -10, -1]  => "9 =9+ 1 -10 =9- -1 =1-"
  :overpunch, [-90, 150, 40]  => "-90 150 =6\{ 40 =4\{"
}

test "a new batch starts before a count would overflow" {
  expect written(batched(number("count", 2, 2).count()), List.filled(19, item(1)))
    == "1 1 1 1 1 1 1 1 1 =9 1 1 1 1 1 1 1 1 1 =9 1 =1"
}

test "a count of lines leaves room for the trailer" {
  expect written(batched(number("lines", 2, 2).count(:lines)), List.filled(9, item(1)))
    == "1 1 1 1 1 1 1 1 =9 1 =2"
}

test "a record's lines are never parted" {
  records = List.filled(5, item(1).followed_by("note", []))
  expect written(batched(number("count", 2, 2).count()), records) == "1 n 1 n 1 n 1 n =8 1 n =2"
}

test "a new batch starts before its sequence would overflow" {
  (start, expected) =
    each((u64(7), "7 8 9 = 7 8 9 = 7 8 9 = 7 8 ="), (0, "0 1 2 3 4 5 6 7 8 9 = 0 ="))
  file = FileLayout {
    ..batched(literal(2, 2, " ")),
    details: [layout("item", 1, [number("n", 1, 1).sequence(:group("batch"), start: start)])],
  }

  expect written(file, List.filled(11, Record("item", []))) == expected
}

test "a hash total keeps its last digits, and starts no batch" {
  file = batched(number("hash", 2, 3).hash_total("amount"))
  expect written(file, [99, 1, 4005].map(item)) == "99 1 4005 =05"
}

test "a hash total of a negative sum is reported, whatever its last digits are" {
  file = batched(number("hash", 2, 3).hash_total("amount"))
  expect misfits_in(file, [item(each(-1, -100, -105))])
    == ["group from records[0], trailer, hash: is negative, and the field has no sign"]
  expect written(file, [-105, 210].map(item)) == "-105 210 =05"
  expect written(file, [-100, 100].map(item)) == "-100 100 =00"
}

test "a record that's too large for any batch is reported, and spoils no other batch" {
  expect misfits_in(batched(number("total", 2, 3).total("amount")), [1, 100, 2].map(item))
    == ["group from records[1], trailer, total: needs 3 columns, and has 2"]
}

test "the lines of a new inner group can overflow the one around it" {
  file = FileLayout {
    groups: [
      Group {
        name: "lot",
        keys: ["bank"],
        header: layout("lot header", 2, [text("bank", 1, 1), number("lines", 2, 2).count(:lines)]),
      },
      Group {
        name: "batch",
        header: layout("header", 1, [literal(1, 1, "<")]),
        trailer: layout("trailer", 3, [literal(1, 1, "="), number("total", 2, 3).total("amount")]),
      },
    ],
    details: items(),
  }

  records =
    [60, 60, 1, 60, 1].map(n => Record("item", [("amount", whole(n)), ("bank", :text("B"))]))
  expect written(file, records) == "B8 < 60 =60 < 60 1 =61 B5 < 60 1 =61"
}

fn with_unsigned_total() -> FileLayout {
  ledger(number("amount", 2, 4, sign: :minus), number("total", 2, 3).total("amount"))
}

test "a batch isn't kept open for a later refund" {
  expect lines_of(with_unsigned_total(), payments([-70, 60, 60])) == ["P-70", "P060", "P060", "T50"]
  expect misfits_in(with_unsigned_total(), payments([60, 60, -70]))
    == ["group from records[1], tail, total: is negative, and the field has no sign"]
}

test "a limit can leave a refund alone in its batch" {
  var file = with_unsigned_total()
  file.groups[0].limits = [max_count(2)]
  expect misfits_in(file, payments([5, 5, -3]))
    == ["group from records[2], tail, total: is negative, and the field has no sign"]
}
