// A total that selects by a key or a file value can't skip a line whose layout doesn't show it.
import fixedwidth {
  Field, FileLayout, Group, Layout, Record, Selection, max_total, number, text, whole,
}
import ./support/helpers { layout, lines_of, mistakes_in }
import ./support/ledgers { contra, ledger, lettered }

fn amount() -> Field { number("amount", 2, 7, sign: :minus) }

fn currency() -> Field { text("currency", 8, 10) }

fn dollars() -> Selection { :having("currency", ["USD"]) }

// A payment shows its currency. A fee has these fields, and the file's trailer has `summary`.
fn with_fee(fee: [Field], summary: Field) -> FileLayout {
  var file = ledger(amount(), amount().total("amount"))
  file.details = [lettered("pay", "P", [amount(), currency()]), lettered("fee", "F", fee)]
  file.groups[0].keys = ["currency"]
  file.trailer = lettered("end", "Z", [summary])
  file
}

fn dollar_total() -> Field {
  number("total", 2, 7, sign: :minus).total("amount", dollars())
}

fn written(take file: FileLayout, fee_name: Str) -> Text {
  lines_of(file, [
    Record("pay", [("currency", :text("USD")), ("amount", whole(10))]),
    Record("fee", [("currency", :text("USD")), (fee_name, whole(5))]),
    Record("pay", [("currency", :text("EUR")), ("amount", whole(7))]),
  ]).join(" ")
}

const skips_fee = "would skip the amount in fee, where no field shows currency"

test "a total by a key is a mistake if a fee doesn't show that key" {
  expect mistakes_in(with_fee([amount()], dollar_total())) == ["end, total: {skips_fee}"]
}

test "so is a total by a file value" {
  var file = with_fee([amount()], dollar_total())
  file.groups[0].keys = []
  file.values = ["currency"]
  expect mistakes_in(file) == ["end, total: {skips_fee}"]
}

test "a fee that shows its currency is in the total" {
  expect written(with_fee([amount(), currency()], dollar_total()), "amount")
    == "P000010USD F000005USD T000015 P000007EUR T000007 Z000015"
}

test "a count or a sequence can still skip the fee" {
  n = number("n", 2, 7)
  summary = each(n.count(dollars()), n.sequence(:file, dollars()))
  expect written(with_fee([amount()], summary), "amount").ends_with(" Z000001")
}

test "a fee with nothing to add needn't show its currency" {
  file = with_fee([number("charge", 2, 7)], dollar_total())
  expect written(file, "charge").ends_with(" Z000010")
}

// What "currency" is to the file, and what adds up the dollars.
type Role = own_value | file_value | outer_key | inner_key

type Sum =
  | total
  | hash_total
  | on_a_record
  | on_a_contra
  | amount
  | file_amount
  | limit
  | file_limit

// Returns a file of these details, and the name that a mistake in its sum is listed under.
fn declared(take details: List<Layout>, role: Role, sum: Sum) -> (FileLayout, Text) {
  var file = FileLayout { details, groups: [Group { name: "lot" }, Group { name: "batch" }] }
  match role {
    :own_value => {}
    :file_value => file.values = ["currency"]
    :outer_key => file.groups[0].keys = ["currency"]
    :inner_key => file.groups[1].keys = ["currency"]
  }

  n = number("n", 11, 12)
  total = n.total("amount", dollars())
  balancing = layout("sums", 12, [n.balance("amount", dollars())])
  limit = max_total("amount", whole(9), dollars())
  match sum {
    :total => file.groups[0].header = layout("sums", 12, [total])
    :hash_total => file.trailer = layout("sums", 12, [n.hash_total("amount", dollars())])
    :on_a_record => file.details.push(layout("sums", 12, [total]))
    :on_a_contra => file.balancing = [layout("sums", 12, [amount().balance("amount"), total])]
    :amount => file.groups[1].balancing = [balancing]
    :file_amount => file.balancing = [balancing]
    :limit => file.groups[1].limits = [limit]
    :file_limit => file.limits = [limit]
  }

  (
    file,
    match sum {
      :limit => "batch, limit on total of amount"
      :file_limit => "file, limit on total of amount"
      else => "sums, n"
    },
  )
}

test "any sum by a shared value is a mistake for just those layouts that it would skip" {
  var details: List<Layout> = [layout("pay", 10, [amount(), currency()])]
  var skipped = List<Text>()
  role = each(Role.all)
  for name in ["fee", "tax"] {
    (has_amount, has_currency) = (each(true, false), each(true, false))
    var line = layout(name, 10, [])
    if has_amount { line.fields.push(amount()) }
    if has_currency { line.fields.push(currency()) }
    details.push(line)
    if has_amount and not has_currency and role is not :own_value { skipped.push(name) }
  }

  (file, sum) = declared(details, role, each(Sum.all))
  expect mistakes_in(file)
    == skipped.map(name => "{sum}: would skip the amount in {name}, where no field shows currency")
}

test "a layout is named even if no line at all shows the key" {
  (file, _) = declared([layout("fee", 7, [amount()])], :inner_key, :total)
  expect mistakes_in(file)
    == ["sums, n: no detail layout has a field currency", "sums, n: {skips_fee}"]
}

test "a balancing line needn't show the key" {
  var file = with_fee([amount(), currency()], dollar_total())
  file.groups[0].balancing = [contra(amount())]
  expect written(file, "amount").ends_with(" Z000015")
}
