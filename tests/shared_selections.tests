// A total that selects by a key or a file value can't skip a line whose layout doesn't show it.
import fixedwidth { Field, FileLayout, Group, Record, Selection, literal, number, text, whole }
import ./helpers { layout, lines_of, mistakes_in }

fn amount() -> Field { number("amount", 2, 7, sign: :minus) }

fn currency() -> Field { text("currency", 8, 10) }

fn dollars() -> Selection { :having("currency", ["USD"]) }

// A payment shows its currency. A fee has these fields, and the file's trailer has `summary`.
fn ledger(fee: [Field], take summary: Field) -> FileLayout {
  FileLayout {
    details: [
      layout("pay", 10, [literal(1, 1, "P"), amount(), currency()]),
      layout("fee", fee[fee.size - 1].last, [literal(1, 1, "F")] + fee),
    ],
    groups: [
      Group {
        name: "batch",
        keys: ["currency"],
        trailer: layout("trailer", 7, [literal(1, 1, "T"), amount().total("amount")]),
      },
    ],
    trailer: layout("end", 7, [literal(1, 1, "Z"), summary]),
  }
}

fn dollar_total() -> Field {
  number("total", 2, 7, sign: :minus).total("amount", dollars())
}

fn written(take file: FileLayout, fee_name: Str) -> Text {
  lines_of(file, [
    Record("pay", [("currency", :text("USD")), ("amount", whole(10))]),
    Record("fee", [("currency", :text("USD")), (fee_name, whole(5))]),
    Record("pay", [("currency", :text("EUR")), ("amount", whole(7))]),
  ]).join(" ")
}

const skips_fee = "would skip the amount in fee, where no field shows currency"

test "a total by a key is a mistake if a fee doesn't show that key" {
  expect mistakes_in(ledger([amount()], dollar_total())) == ["end, total: {skips_fee}"]
}

test "so is a total by a file value" {
  var file = ledger([amount()], dollar_total())
  file.groups[0].keys = []
  file.values = ["currency"]
  expect mistakes_in(file) == ["end, total: {skips_fee}"]
}

test "a fee that shows its currency is in the total" {
  expect written(ledger([amount(), currency()], dollar_total()), "amount")
    == "P000010USD F000005USD T000015 P000007EUR T000007 Z000015"
}

test "a count or a sequence can still skip the fee" {
  n = number("n", 2, 7)
  summary = each(n.count(dollars()), n.sequence(:file, dollars()))
  expect written(ledger([amount()], summary), "amount").ends_with(" Z000001")
}

test "a fee with nothing to add needn't show its currency" {
  file = ledger([number("charge", 2, 7)], dollar_total())
  expect written(file, "charge").ends_with(" Z000010")
}
