// The ticket's file of payments, whose batches end with an offset.
import fixedwidth {
  Field, FileLayout, Group, Layout, Record, Selection, literal, number, text, whole,
}
import ./helpers { layout }

pub fn code(letter: Str) -> Selection { :having("code", [letter]) }

// Returns a balancing line with the same fields as a payment.
pub fn balancing(name: Str, letter: Str, take amount: Field) -> Layout {
  layout(name, 7, [
    text("code", 1, 1).fixed(:text(letter)),
    amount,
    number("bank", 5, 5).fixed(whole(9)),
    number("line", 6, 7).sequence(of: Selection.details),
  ])
}

pub fn offset() -> Layout {
  balancing("offset", "D", number("amount", 2, 4).balance("amount", code("C")))
}

pub fn batch() -> Group {
  Group {
    name: "batch",
    balancing: [offset()],
    trailer: layout("trailer", 10, [
      literal(1, 1, "T"),
      number("details", 2, 3).count(),
      number("credits", 4, 6).total("amount", code("C")),
      number("debits", 7, 9).total("amount", code("D")),
      number("hash", 10, 10).hash_total("bank"),
    ]),
  }
}

pub fn payments() -> FileLayout {
  pay = layout("pay", 7, [
    text("code", 1, 1),
    number("amount", 2, 4),
    number("bank", 5, 5),
    number("line", 6, 7).sequence(of: Selection.details),
  ])

  FileLayout { details: [pay], groups: [batch()] }
}

pub fn pay(letter: Str, amount: Int) -> Record {
  Record("pay", [("code", :text(letter)), ("amount", whole(amount)), ("bank", whole(1))])
}

pub fn credits(amounts: [Int]) -> List<Record> { amounts.map(amount => pay("C", amount)) }
