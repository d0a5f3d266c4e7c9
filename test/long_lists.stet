// The length of a `:having` list should hardly affect the time for each line.
import fixedwidth { FileLayout, Group, Layout, Record, Selection, digits, number, whole }
import ./pace { Load }

// Selects one of five ranges of accounts, by listing them.
fn range(at: Int, accounts: Int) -> Selection {
  size = accounts / 5
  :having("account", List.filled_by(size, index => (at * size + index).zero_pad(5)))
}

fn posting() -> Layout {
  fields = [digits("account", 1, 5), number("amount", 7, 18, 2, :minus)]
  Layout { name: "pay", length: 30, fields }
}

fn postings(count: Int, accounts: Int) -> List<Record> {
  List.filled_by(count, index => Record("pay", [
    ("account", :text((index % accounts).zero_pad(5))),
    ("amount", whole(1)),
  ]))
}

// Has a total for each range in both trailers.
fn ledger(count: Int, accounts: Int) -> Load {
  totals = List.filled_by(
    5,
    at => number("total {at}", at * 12 + 1, at * 12 + 12, 2).total("amount", range(at, accounts)),
  )
  file = FileLayout {
    details: [posting()],
    groups: [Group { name: "batch", trailer: Layout { name: "t", length: 60, fields: totals } }],
    trailer: Layout { name: "ft", length: 60, fields: totals },
  }

  Load { file, records: postings(count, accounts) }
}

fn main() {
  // The small ledger goes first, so that slow code fails in seconds.
  _ = pace.write_within("five totals", ledger(50_000, 5_000), 4, ledger(50_000, 5))

  lines = pace.write_within("a million", ledger(1_000_000, 50_000), 4, ledger(1_000_000, 5)).lines
  if lines.size != 1_000_002 or lines.last_items(2).any(it => it.text != "000020000000".repeat(5)) {
    panic("wrong trailers: {lines.last_items(2)}")
  }
}
