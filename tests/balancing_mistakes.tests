// What can be wrong with the declaration of a balancing line.
import fixedwidth {
  Blocks, Field, FileLayout, Group, Selection, literal, max_count, max_total, number, text, whole,
}
import ./support/helpers { layout, mistakes_in }
import ./support/ledgers { ledger, lettered }
import ./support/balanced_formats { balancing, batch, code, offset, transfers }

fn mistakes_with_amount(take amount: Field) -> List<Text> {
  var file = transfers()
  file.details[0].fields[0] = text("code", 1, 1).fixed(:text("C"))
  file.groups[0].balancing = [balancing("offset", "D", amount)]
  file.groups[0].trailer = none
  mistakes_in(file)
}

fn amount_of(field: Str, take of: Selection) -> Field { number("amount", 2, 4).balance(field, of) }

test mistakes_with_amount {
  amount_of("amount", :details)          => []
  amount_of("bank", :named(["pay"]))     => []
  number("amount", 2, 4).fixed(whole(1)) => ["offset: a balancing line needs one amount, and has 0"]
}

test "an amount is checked as a total of the caller's own lines" {
  (amount, problem) = each(
    (text("amount", 2, 4).balance("amount"), "only a number field can be computed"),
    (
      number("amount", 2, 4, places: 2).balance("amount"),
      "has 2 decimal places, and what it measures has 0",
    ),
    (amount_of("fee", :details), "no selected detail layout has a field fee"),
    (amount_of("line", :details), "line is computed, so it can't be added up"),
    (amount_of("amount", code("D")), `code is never written as "D"`),
    (amount_of("amount", :named([])), "names no layout or group"),
    (amount_of("amount", :named(["batch"])), "batch isn't a detail layout with a field amount"),
    (
      amount_of("amount", :named(["pay", "offset"])),
      "offset is a balancing line, which no amount includes",
    ),
  )

  expect mistakes_with_amount(amount) == ["offset, amount: {problem}"]
}

// Returns the mistakes once the offset has one more field, in column 8.
fn mistakes_with(take field: Field) -> List<Text> {
  var file = transfers()
  file.groups[0].keys = ["day"]
  file.groups.push(Group { name: "bundle", keys: ["clerk"] })
  file.groups[0].balancing[0].length = 8
  file.groups[0].balancing[0].fields.push(field)
  file.groups[0].balancing.push(balancing("back", "C", amount_of("amount", code("D"))))
  mistakes_in(file)
}

test "a balancing line can show a key, a count of itself, or a sequence that it's inside" {
  n = number("n", 8, 8)
  field = each(
    text("day", 8, 8),
    n.count(:named(["offset", "pay"])),
    n.total("amount"),
    n.sequence(:record),
    n.sequence(:group("batch"), Selection.named(["back", "bundle"])),
  )

  expect mistakes_with(field).is_empty()
}

test "a balancing line's other fields follow the usual rules" {
  n = number("n", 8, 8)
  (field, mistake) = each(
    (n.balance("bank"), "offset: a balancing line needs one amount, and has 2"),
    (text("n", 7, 8).fixed(:text("")), "offset, n: overlaps line"),
    (
      text("clerk", 8, 8),
      "offset, clerk: isn't a file value, or a key of this group or one around it",
    ),
    (
      n.sequence(:group("bundle")),
      "offset, n: can restart only in something that its line is inside",
    ),
    (n.count(:named(["back"])), "offset, n: back is outside what this covers"),
    (n.count(:named(["batch"])), "offset, n: batch is outside what this covers"),
    (n.count(:named(["trailer"])), "offset, n: trailer is outside what this covers"),
  )

  expect mistakes_with(field) == [mistake]
}

test "no other line has an amount" {
  var file = transfers()
  file.header = layout("header", 4, [amount_of("amount", :details)])
  expect mistakes_in(file) == ["header, amount: an amount goes in a balancing line"]
}

test "a balancing layout needs a name of its own" {
  expect mistakes_in(FileLayout { ..transfers(), balancing: [offset()] })
    .has("offset: more than one layout or group has this name")
}

test "not even the file's balancing line can count blocks" {
  file = FileLayout {
    ..transfers(),
    balancing: [layout("end", 4, [number("n", 1, 1).block_count(), amount_of("amount", :details)])],
    blocks: Blocks { lines: 2, filler: layout("filler", 1, [literal(1, 1, "9")]) },
  }

  expect mistakes_in(file)
    == ["end, n: a block count goes in the header or trailer of a file that has blocks"]
}

test "a selection can't name the balancing line of a group further out" {
  named = Selection.named(["offset"])
  var file = transfers()
  file.details[0].fields[3] = number("n", 6, 7).count(named)
  file.groups.push(Group {
    name: "bundle",
    trailer: layout("end", 3, [number("n", 1, 3).total("amount", named)]),
    limits: [max_count(1, named)],
  })

  problem = "offset is outside what this covers"
  expect mistakes_in(file)
    == ["pay, n: {problem}", "end, n: {problem}", "bundle, limit on count: {problem}"]
}

test "a text that only a balancing line has can be selected only where that line is" {
  var file = transfers()
  file.details[0].fields[0] = text("code", 1, 1).fixed(:text("C"))
  expect mistakes_in(file).is_empty()

  file.groups[0].balancing = []
  file.balancing = [offset()]
  expect mistakes_in(file) == [`trailer, debits: code is never written as "D"`]
}

test "an amount can be added up by its own name, but can't select lines" {
  var file = transfers()
  file.balancing = [balancing("net", "N", number("sum", 2, 4).balance("amount"))]
  file.limits = [max_total("sum", whole(5)), max_count(5, :having("sum", ["001"]))]
  expect mistakes_in(file) == ["file, limit on count: sum is computed, so it can't select lines"]
}

test "a total needs the same decimal places in each balancing line that it covers" {
  var file = transfers()
  file.details.push(layout("charge", 3, [number("fee", 1, 3, places: 2)]))
  fees = balancing("fees", "D", number("amount", 2, 4, places: 2).balance("fee"))
  expect mistakes_in(FileLayout { ..file, balancing: [fees] }).is_empty()

  file.groups = [Group { ..batch(), balancing: [fees] }]
  problem = "the fields called amount differ in their decimal places"
  expect mistakes_in(file) == ["trailer, credits: {problem}", "trailer, debits: {problem}"]
}

test "of the names from further out, a balancing line's is the one that's reported" {
  (selection, reported) =
    each((Selection.named(["start", "net"]), "net"), (:named(["start"]), "start"))
  amount = number("amount", 2, 4, sign: :minus)
  var file = ledger(amount, number("n", 2, 4, sign: :minus).count(selection))
  file.header = lettered("start", "S", [])
  file.balancing = [lettered("net", "Y", [amount.balance("amount", is_reversed: true)])]
  expect mistakes_in(file) == ["tail, n: {reported} is outside what this covers"]
}
