// The plainest batched format, which tests then add to: payments, and a trailer that sums them up.
import fixedwidth { Field, FileLayout, Group, Layout, Record, literal }
import ./helpers { layout }

pub type Usd = Decimal(2)

// Returns a line that has a letter in its first column, and ends with the last of these fields.
pub fn lettered(name: Str, letter: Str, fields: [Field]) -> Layout {
  layout(name, fields.last()?.last else 1, [literal(1, 1, letter)] + fields)
}

pub fn ledger(amount: Field, summary: Field) -> FileLayout {
  FileLayout {
    details: [lettered("pay", "P", [amount])],
    groups: [Group { name: "batch", trailer: lettered("tail", "T", [summary]) }],
  }
}

pub fn contra(take amount: Field, is_reversed: Bool = true) -> Layout {
  lettered("contra", "X", [amount.balance("amount", is_reversed: is_reversed)])
}

pub fn payments(amounts: [Usd]) -> List<Record> {
  amounts.map(dollars => Record("pay", [("amount", fixedwidth.amount(dollars))]))
}
