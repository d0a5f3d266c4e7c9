// The length of a `:having` list should hardly affect the time for each line.
import fixedwidth {
  Field, FileLayout, Group, Layout, Record, Selection, digits, max_count, max_total, number, whole,
}
import ./pace { Load }

// Selects one of five ranges of accounts, by listing them.
fn range(at: Int, accounts: Int) -> Selection {
  size = accounts / 5
  :having("account", List.filled_by(size, index => (at * size + index).zero_pad(5)))
}

fn posting() -> Layout {
  fields = [digits("account", 1, 5), number("amount", 7, 18, 2, :minus)]
  Layout { name: "pay", length: 30, fields }
}

fn postings(count: Int, accounts: Int) -> List<Record> {
  List.filled_by(count, index => Record("pay", [
    ("account", :text((index % accounts).zero_pad(5))),
    ("amount", whole(1)),
  ]))
}

// A million postings, with a total for each range in both trailers.
fn ledger(accounts: Int) -> Load {
  totals = List.filled_by(
    5,
    at => number("total {at}", at * 12 + 1, at * 12 + 12, 2).total("amount", range(at, accounts)),
  )
  file = FileLayout {
    details: [posting()],
    groups: [Group { name: "batch", trailer: Layout { name: "t", length: 60, fields: totals } }],
    trailer: Layout { name: "ft", length: 60, fields: totals },
  }

  Load { file, records: postings(1_000_000, accounts) }
}

// Each place that a list can go.
type Use =
  | total
  | hash_total
  | count
  | sequence
  | record_total
  | count_limit
  | total_limit
  | batch_amount
  | file_amount
  | contra_total

// The batches are small, so that any work on the list for each batch shows too.
fn using(use: Use, accounts: Int) -> Load {
  var file = FileLayout {
    details: [posting()],
    groups: [Group { name: "batch", limits: [max_count(5)] }],
  }

  edit batch = file.groups[0]
  listed = range(0, accounts)
  n = number("n", 19, 30, 2)
  counted = number("n", 19, 30)
  match use {
    :total => batch.trailer = line([n.total("amount", listed)])
    :hash_total => batch.header = line([n.hash_total("amount", listed)])
    :count => batch.trailer = line([counted.count(listed)])
    :sequence => file.details[0].fields.push(counted.sequence(:group("batch"), listed))
    :record_total => file.details[0].fields.push(n.total("amount", listed))
    :count_limit => batch.limits.push(max_count(3, listed))
    :total_limit => batch.limits.push(max_total("amount", whole(3), listed))
    :batch_amount => batch.balancing.push(line([n.balance("amount", listed)]))
    :file_amount => file.balancing.push(line([n.balance("amount", listed)]))
    :contra_total => batch.balancing.push(line([
      digits("account", 1, 5).fixed(:text("99999")),
      number("amount", 7, 18, 2).balance("amount"),
      n.total("amount", listed),
    ]))
  }

  Load { file, records: postings(100_000, accounts) }
}

fn line(take fields: List<Field>) -> Layout { Layout { name: "sums", length: 30, fields } }

fn main() {
  // The small ledgers go first, so that slow code fails in seconds.
  for use in Use.all {
    _ = pace.write_within(use.name, using(use, 25_000), 3, using(use, 5))
  }

  lines = pace.write_within("five totals", ledger(50_000), 4, ledger(5)).lines
  if lines.size != 1_000_002 or lines.last_items(2).any(it => it.text != "000020000000".repeat(5)) {
    panic("wrong trailers: {lines.last_items(2)}")
  }
}
