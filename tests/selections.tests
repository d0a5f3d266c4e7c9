// A selection that can never cover anything would show zero in every file, so it's refused.
import fixedwidth {
  Blocks, Field, FileLayout, Group, Layout, Record, Selection, date, digits, literal, max_count,
  max_total, number, text, whole,
}
import ./support/helpers { layout, lines_of, mistakes_in }
import ./support/ledgers { contra, ledger, lettered }

fn lots_of_batches() -> FileLayout {
  FileLayout {
    header: layout("start", 1, []),
    groups: [
      Group { name: "lot", header: layout("lot start", 1, []), trailer: layout("lot end", 1, []) },
      Group { name: "batch", trailer: layout("batch end", 1, []) },
    ],
    details: [layout("item", 2, [text("code", 2, 2)])],
    blocks: Blocks { lines: 2, filler: layout("filler", 1, [literal(1, 1, "9")]) },
  }
}

test "a batch's count, sequence or limit can't select what no batch has" {
  (selection, problem) = each(
    (Selection.named(["lot"]), "lot is outside what this covers"),
    (:named(["lot start"]), "lot start is outside what this covers"),
    (:named(["item", "lot end"]), "lot end is outside what this covers"),
    (:named(["start"]), "start is outside what this covers"),
    (:named(["filler"]), "filler is the filler, which isn't counted"),
    (:named([]), "names no layout or group"),
    (:having("code", []), "has no text to look for in code"),
  )

  var file = lots_of_batches()
  file.groups[1].trailer = layout("batch end", 1, [number("n", 1, 1).count(selection)])
  file.details[0].fields.push(number("n", 1, 1).sequence(:group("batch"), selection))
  file.groups[1].limits.push(max_count(5, selection))
  expect mistakes_in(file)
    == ["item, n: {problem}", "batch end, n: {problem}", "batch, limit on count: {problem}"]
}

test "a record's count can't select a group or its trailer" {
  name = each("batch", "batch end")
  var file = lots_of_batches()
  file.details[0].fields.push(number("n", 1, 1).count(:named([name])))
  expect mistakes_in(file) == ["item, n: {name} is outside what this covers"]
}

test "not even the file counts the filler" {
  trailer = layout("end", 1, [number("n", 1, 1).count(:named(["filler"]))])
  expect mistakes_in(FileLayout { ..lots_of_batches(), trailer })
    == ["end, n: filler is the filler, which isn't counted"]
}

test "a file with no detail layouts can't count them" {
  trailer = layout("end", 1, [number("n", 1, 1).count()])
  expect mistakes_in(FileLayout { details: [], trailer }) == ["end, n: there are no detail layouts"]
}

test "a group covers itself and all that's inside it" {
  selection = Selection.named([each("lot", "lot start", "lot end", "batch", "batch end", "item")])
  var file = lots_of_batches()
  file.groups[0].trailer = layout("lot end", 1, [number("n", 1, 1).count(selection)])
  file.details[0].fields.push(number("n", 1, 1).sequence(:group("lot"), selection))
  file.groups[0].limits.push(max_count(5, selection))
  expect mistakes_in(file).is_empty()
}

fn can_select(take code: Field, written: Str) -> Bool {
  trailer = layout("end", 1, [number("n", 1, 1).count(:having("code", [written]))])
  mistakes = mistakes_in(FileLayout { details: [layout("item", 2, [code])], trailer })
  expect mistakes.is_empty() or mistakes == ["end, n: code is never written as \"{written}\""]
  mistakes.is_empty()
}

test can_select {
  text("code", 1, 2), " a"                   => true
  text("code", 1, 2), "é"                    => false
  digits("code", 1, 2), "02"                 => true
  digits("code", 1, 2), "  "                 => false
  digits("code", 1, 2).optional(), "  "      => true
  number("code", 1, 2), "02"                 => true
  number("code", 1, 2), "2 "                 => false
  number("code", 1, 2), " 2"                 => false
  number("code", 1, 2), "-2"                 => false
  number("code", 1, 2).fixed(whole(2)), "02" => true
  number("code", 1, 2).fixed(whole(2)), "03" => false
}

test "a condition can't ask for a date that doesn't exist" {
  count = number("n", 1, 1).count(:having("due", ["011527", "270115"]))
  file = FileLayout {
    details: [layout("item", 6, [date("due", 1, 6, :mmddyy)])],
    trailer: layout("end", 1, [count]),
  }

  expect mistakes_in(file) == [`end, n: due is never written as "270115"`]
}

test "a total can't select only lines that lack its field" {
  details = [
    layout("item", 2, [text("kind", 1, 1).fixed(:text("I")), number("amount", 2, 2)]),
    layout("note", 1, [text("kind", 1, 1).fixed(:text("N"))]),
  ]

  total = number("n", 1, 1).total("amount", :having("kind", ["N"]))
  expect mistakes_in(FileLayout { details, trailer: layout("end", 1, [total]) })
    == [`end, n: no detail layout with a field amount has "N" in kind`]
}

test "a total can't ask for a text that only lines without its field have" {
  details = [
    layout("item", 2, [text("kind", 1, 1).fixed(:text("I")), number("amount", 2, 2)]),
    layout("fee", 2, [text("kind", 1, 1).fixed(:text("F")), number("amuont", 2, 2)]),
  ]

  total = number("n", 1, 1).total("amount", :having("kind", ["I", "F"]))
  expect mistakes_in(FileLayout { details, trailer: layout("end", 1, [total]) })
    == [`end, n: no detail layout with a field amount has "F" in kind`]
}

// Returns a file with these kinds of line, of which only some have an amount.
fn file_of_kinds(kinds: [Text], with_amount: [Text]) -> FileLayout {
  FileLayout {
    details: kinds.map(kind => layout(kind, 2, [
      text("kind", 1, 1).fixed(:text(kind)),
      number(if with_amount.has(kind) { "amount" } else { "other" }, 2, 2),
    ])),
  }
}

test "a total is accepted just if each kind of line that it asks for can add to it" {
  kinds: List<Text> = ["A", "B", "C"]
  with_amount = kinds.filter(_ => each(false, true))
  asked = kinds.filter(_ => each(false, true))
  selection = each(Selection.named(asked), :having("kind", asked))
  var file = file_of_kinds(kinds, with_amount)
  match each(0..3) {
    0 => file.trailer = layout("end", 1, [number("n", 1, 1).total("amount", selection)])
    1 => file.trailer = layout("end", 1, [number("n", 1, 1).hash_total("amount", selection)])
    else => file.limits.push(max_total("amount", whole(9), selection))
  }

  expect mistakes_in(file).is_empty()
    == (not asked.is_empty() and asked.all(kind => with_amount.has(kind)))
}

test "a text has to fill the field in every layout that has it" {
  details = [layout("item", 2, [text("code", 1, 2)]), layout("note", 1, [text("code", 1, 1)])]
  trailer = layout("end", 1, [number("n", 1, 1).count(:having("code", ["a"]))])
  expect mistakes_in(FileLayout { details, trailer })
    == [`end, n: "a" has to fill the columns of code, with any padding`]
}

// A total that selects by a key or a file value can't skip a line whose layout doesn't show it.

fn amount() -> Field { number("amount", 2, 7, sign: :minus) }

fn currency() -> Field { text("currency", 8, 10) }

fn dollars() -> Selection { :having("currency", ["USD"]) }

// A payment shows its currency. A fee has these fields, and the file's trailer has `summary`.
fn with_fee(fee: [Field], summary: Field) -> FileLayout {
  var file = ledger(amount(), amount().total("amount"))
  file.details = [lettered("pay", "P", [amount(), currency()]), lettered("fee", "F", fee)]
  file.groups[0].keys = ["currency"]
  file.trailer = lettered("end", "Z", [summary])
  file
}

fn dollar_total() -> Field {
  number("total", 2, 7, sign: :minus).total("amount", dollars())
}

fn written(take file: FileLayout, fee_name: Str) -> Text {
  lines_of(file, [
    Record("pay", [("currency", :text("USD")), ("amount", whole(10))]),
    Record("fee", [("currency", :text("USD")), (fee_name, whole(5))]),
    Record("pay", [("currency", :text("EUR")), ("amount", whole(7))]),
  ]).join(" ")
}

const skips_fee = "would skip the amount in fee, where no field shows currency"

test "a total by a key is a mistake if a fee doesn't show that key" {
  expect mistakes_in(with_fee([amount()], dollar_total())) == ["end, total: {skips_fee}"]
}

test "so is a total by a file value" {
  var file = with_fee([amount()], dollar_total())
  file.groups[0].keys = []
  file.values = ["currency"]
  expect mistakes_in(file) == ["end, total: {skips_fee}"]
}

test "a fee that shows its currency is in the total" {
  expect written(with_fee([amount(), currency()], dollar_total()), "amount")
    == "P000010USD F000005USD T000015 P000007EUR T000007 Z000015"
}

test "a count or a sequence can still skip the fee" {
  n = number("n", 2, 7)
  summary = each(n.count(dollars()), n.sequence(:file, dollars()))
  expect written(with_fee([amount()], summary), "amount").ends_with(" Z000001")
}

test "a fee with nothing to add needn't show its currency" {
  file = with_fee([number("charge", 2, 7)], dollar_total())
  expect written(file, "charge").ends_with(" Z000010")
}

// What "currency" is to the file, and what adds up the dollars.
type Role = own_value | file_value | outer_key | inner_key

type Sum =
  | total
  | hash_total
  | on_a_record
  | on_a_contra
  | amount
  | file_amount
  | limit
  | file_limit

// Returns a file of these details, and the name that a mistake in its sum is listed under.
fn declared(take details: List<Layout>, role: Role, sum: Sum) -> (FileLayout, Text) {
  var file = FileLayout { details, groups: [Group { name: "lot" }, Group { name: "batch" }] }
  match role {
    :own_value => {}
    :file_value => file.values = ["currency"]
    :outer_key => file.groups[0].keys = ["currency"]
    :inner_key => file.groups[1].keys = ["currency"]
  }

  n = number("n", 11, 12)
  total = n.total("amount", dollars())
  balancing = layout("sums", 12, [n.balance("amount", dollars())])
  limit = max_total("amount", whole(9), dollars())
  match sum {
    :total => file.groups[0].header = layout("sums", 12, [total])
    :hash_total => file.trailer = layout("sums", 12, [n.hash_total("amount", dollars())])
    :on_a_record => file.details.push(layout("sums", 12, [total]))
    :on_a_contra => file.balancing = [layout("sums", 12, [amount().balance("amount"), total])]
    :amount => file.groups[1].balancing = [balancing]
    :file_amount => file.balancing = [balancing]
    :limit => file.groups[1].limits = [limit]
    :file_limit => file.limits = [limit]
  }

  (
    file,
    match sum {
      :limit => "batch, limit on total of amount"
      :file_limit => "file, limit on total of amount"
      else => "sums, n"
    },
  )
}

test "any sum by a shared value is a mistake for just those layouts that it would skip" {
  var details: List<Layout> = [layout("pay", 10, [amount(), currency()])]
  var skipped = List<Text>()
  role = each(Role.all)
  for name in ["fee", "tax"] {
    (has_amount, has_currency) = (each(true, false), each(true, false))
    var line = layout(name, 10, [])
    if has_amount { line.fields.push(amount()) }
    if has_currency { line.fields.push(currency()) }
    details.push(line)
    if has_amount and not has_currency and role is not :own_value { skipped.push(name) }
  }

  (file, sum) = declared(details, role, each(Sum.all))
  expect mistakes_in(file)
    == skipped.map(name => "{sum}: would skip the amount in {name}, where no field shows currency")
}

test "a layout is named even if no line at all shows the key" {
  (file, _) = declared([layout("fee", 7, [amount()])], :inner_key, :total)
  expect mistakes_in(file)
    == ["sums, n: no detail layout has a field currency", "sums, n: {skips_fee}"]
}

test "a balancing line needn't show the key" {
  var file = with_fee([amount(), currency()], dollar_total())
  file.groups[0].balancing = [contra(amount())]
  expect written(file, "amount").ends_with(" Z000015")
}

test "a skipped layout is listed after every other mistake" {
  total = number("total", 2, 4, sign: :minus)
  var file = ledger(number("amount", 2, 4, sign: :minus), total.total("amount"))
  file.groups[0].keys = ["bank"]
  file.groups[0].limits = [max_count(-1)]
  file.trailer = lettered("end", "Z", [total.total("amount", :having("bank", ["A"]))])
  expect mistakes_in(file) == [
    "end, total: no detail layout has a field bank",
    "batch, limit on count: can't be negative",
    "end, total: would skip the amount in pay, where no field shows bank",
  ]
}
