// Twice the contras should take about twice as long, wherever they're declared.
import fixedwidth { Field, FileLayout, Group, Layout, Record, literal, number, text, whole }
import ./pace { Load }

fn money() -> Field { number("amount", 5, 18, 2, :minus) }

fn line(name: Str, take fields: List<Field>) -> Layout { Layout { name, length: 30, fields } }

fn postings(count: Int, accounts: Int) -> List<Record> {
  List.filled_by(count, index => Record("pay", [
    ("account", :text((index % accounts).zero_pad(4))),
    ("amount", whole(1)),
  ]))
}

// One batch, which ends with a contra for each account.
fn ledger(accounts: Int, count: Int) -> Load {
  numbered = number("line", 21, 28).sequence(:group("batch"), :details)
  contras = List.filled_by(accounts, at => line("contra {at}", [
    literal(1, 4, at.zero_pad(4)),
    money().balance("amount", :having("account", [at.zero_pad(4)]), is_reversed: true),
    numbered,
  ]))

  file = FileLayout {
    details: [line("pay", [text("account", 1, 4), money(), numbered])],
    groups: [
      Group { name: "batch", balancing: contras, trailer: line("t", [money().total("amount")]) },
    ],
  }

  Load { file, records: postings(count, accounts) }
}

fn main() {
  // The small ledger goes first, so that slow code fails in seconds.
  _ = pace.write_within("small", ledger(200, 2_000), 20, ledger(20, 2_000))

  lines = pace.write_within("200 contras", ledger(200, 100_000), 20, ledger(20, 100_000)).lines
  amounts = lines[100_000..].map(it => it.text[4..18].to_int() else panic("no amount: {it.text}"))
  if amounts != List.filled(200, -500_00) + [0] { panic("wrong contras or total: {amounts}") }
}
