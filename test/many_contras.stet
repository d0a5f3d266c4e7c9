// Twice the contras should take about twice as long, wherever they're declared.
import fixedwidth {
  Field, File, FileLayout, Group, Layout, Record, Scope, Selection, max_count, number, text, whole,
}
import ./pace { Load }

fn money() -> Field { number("amount", 5, 18, 2, :minus) }

fn line(name: Str, take fields: List<Field>) -> Layout {
  Layout { name, length: fields[fields.size - 1].last, fields }
}

fn postings(count: Int, accounts: Int) -> List<Record> {
  List.filled_by(count, index => Record("pay", [
    ("account", :text((index % accounts).zero_pad(4))),
    ("amount", whole(1)),
  ]))
}

// What the contras are declared on. A lot has many batches.
type Owner = file | lot | batch

type Shape =
  | by_account     // Each posting changes one contra.
  | of_everything  // Each changes them all, and no two number their lines alike.
  | with_own_sums  // Each changes them all, and each has a total and a sequence of its own.
  | with_totals    // Each changes one, and the trailer has a total for each account.

fn contra(at: Int, shape: Shape, within: Scope) -> Layout {
  account = text("account", 1, 4).fixed(:text(at.zero_pad(4)))
  numbered = number("line", 21, 28)
  line("contra {at}", match shape {
    :by_account | :with_totals => [
      account,
      money().balance("amount", having(at), is_reversed: true),
      numbered.sequence(within, :details),
    ]
    :of_everything => [
      account,
      money().balance("amount"),
      numbered.sequence(within, :details, u64(at)),
    ]
    :with_own_sums => [
      money().balance("amount"),
      numbered.sequence(within),
      number("again", 31, 44, 2).total("amount"),
    ]
  })
}

fn having(account: Int) -> Selection { :having("account", [account.zero_pad(4)]) }

// The contras' owner has all of the postings.
fn ledger(owner: Owner, shape: Shape, accounts: Int, count: Int) -> Load {
  within: Scope = if owner is :file { :file } else { :group(owner.name) }
  balancing = List.filled_by(accounts, at => contra(at, shape, within))
  var totals: List<Field> = [money().total("amount")]
  if shape is :with_totals {
    for at in 0..accounts {
      totals.push(number("total {at}", 19 + at * 9, 27 + at * 9, 2).total("amount", having(at)))
    }
  }

  trailer = line("t", totals)
  numbered = number("line", 21, 28).sequence(within, :details)
  details: List<Layout> = [line("pay", [text("account", 1, 4), money(), numbered])]
  batches = Group { name: "batch", limits: [max_count(10)] }
  file = match owner {
    :file => FileLayout { details, groups: [batches], balancing, trailer }
    :lot => FileLayout { details, groups: [Group { name: "lot", balancing, trailer }, batches] }
    :batch => FileLayout { details, groups: [Group { name: "batch", balancing, trailer }] }
  }

  Load { file, records: postings(count, accounts) }
}

// Ten times the contras should take at most ten times as long. Their square would be a hundred.
fn write_200(owner: Owner, shape: Shape, count: Int) -> File {
  baseline = ledger(owner, shape, 20, count)
  pace.write_within("{owner}, {shape}", ledger(owner, shape, 200, count), 25, baseline)
}

fn main() {
  // The small ledgers go first, so that slow code fails in seconds.
  for owner in Owner.all {
    for shape in Shape.all { _ = write_200(owner, shape, 4_000) }
  }

  lines = write_200(:batch, :by_account, 100_000).lines
  amounts = lines[100_000..].map(it => it.text[4..18].to_int() else panic("no amount: {it.text}"))
  if amounts != List.filled(200, -500_00) + [0] { panic("wrong contras or total: {amounts}") }
}
