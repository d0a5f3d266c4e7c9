// Two formats with balancing lines: transfers whose batches end with an offset, and a journal.
import fixedwidth {
  Field, FileLayout, Group, Layout, Record, Selection, Sign, literal, number, text, whole,
}
import ./helpers { layout }

pub fn code(letter: Str) -> Selection { :having("code", [letter]) }

// Returns a balancing line with the same fields as a payment.
pub fn balancing(name: Str, letter: Str, take amount: Field) -> Layout {
  layout(name, 7, [
    text("code", 1, 1).fixed(:text(letter)),
    amount,
    number("bank", 5, 5).fixed(whole(9)),
    number("line", 6, 7).sequence(of: Selection.details),
  ])
}

pub fn offset() -> Layout {
  balancing("offset", "D", number("amount", 2, 4).balance("amount", code("C")))
}

pub fn batch() -> Group {
  Group {
    name: "batch",
    balancing: [offset()],
    trailer: layout("trailer", 10, [
      literal(1, 1, "T"),
      number("details", 2, 3).count(),
      number("credits", 4, 6).total("amount", code("C")),
      number("debits", 7, 9).total("amount", code("D")),
      number("hash", 10, 10).hash_total("bank"),
    ]),
  }
}

pub fn transfers() -> FileLayout {
  pay = layout("pay", 7, [
    text("code", 1, 1),
    number("amount", 2, 4),
    number("bank", 5, 5),
    number("line", 6, 7).sequence(of: Selection.details),
  ])

  FileLayout { details: [pay], groups: [batch()] }
}

pub fn pay(letter: Str, amount: Int) -> Record {
  Record("pay", [("code", :text(letter)), ("amount", whole(amount)), ("bank", whole(1))])
}

pub fn credits(amounts: [Int]) -> List<Record> { amounts.map(amount => pay("C", amount)) }

// A contra brings each department to zero.
pub fn journal(contra_sign: Sign) -> FileLayout {
  contra = layout("contra", 7, [
    literal(1, 1, "X"),
    number("amount", 2, 4, sign: contra_sign).balance("amount", is_reversed: true),
    text("dept", 5, 7),
  ])

  total = number("total", 2, 4, sign: :leading).total("amount")
  FileLayout {
    details: [layout("post", 4, [literal(1, 1, "P"), number("amount", 2, 4, sign: :leading)])],
    groups: [
      Group {
        name: "journal",
        keys: ["dept"],
        balancing: [contra],
        trailer: layout("trailer", 4, [literal(1, 1, "T"), total]),
      },
    ],
  }
}

pub fn post(dept: Str, amount: Int) -> Record {
  Record("post", [("dept", :text(dept)), ("amount", whole(amount))])
}
