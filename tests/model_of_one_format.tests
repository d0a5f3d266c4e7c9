// Compares the writer with a plain model of one nested format, on random orders. The model builds a
// tree, and works out every count and total afresh for each order that it tries to add.
import fixedwidth {
  FileLayout, Format, Group, Place, Record, Selection, literal, max_count, max_total, number, text,
  whole,
}
import random
import ./support/helpers { layout }

type Small = Int where 1 <= it <= 12

// The limits that the format declares, beside those of its fields' widths.
data Limits { orders_in_batch: Small, batches_in_lot: Small, sales_in_lot: Small }

data Order { id: Int, bank: Text, day: Int, is_sale: Bool, amount: Int, notes: Int }

type Batch = List<Order>
type Lot = List<Batch>

fn declared(limits: Limits) -> FileLayout {
  line = number("line", 2, 5).sequence(of: :lines)
  sales = Selection.having("kind", ["S"])
  FileLayout {
    groups: [
      Group {
        name: "lot",
        keys: ["bank"],
        header: layout("lot header", 11, [
          literal(1, 1, "L"),
          line,
          text("bank", 7, 7),
          number("lines", 9, 10).count(:lines),
        ]),
        limits: [
          max_count(limits.batches_in_lot, :named(["batch"])),
          max_total("amount", whole(limits.sales_in_lot * 100), sales),
        ],
      },
      Group {
        name: "batch",
        keys: ["day"],
        header: layout("batch header", 9, [
          literal(1, 1, "B"),
          line,
          number("day", 7, 7),
          number("batch", 9, 9).sequence(:group("lot")),
        ]),
        trailer: layout("batch trailer", 12, [
          literal(1, 1, "T"),
          line,
          number("details", 7, 8).count(),
          number("net", 10, 12, sign: :minus).total("amount"),
        ]),
        limits: [max_count(limits.orders_in_batch, :named(["order"]))],
      },
    ],
    details: [
      layout("order", 17, [
        text("kind", 1, 1),
        line,
        number("id", 7, 9),
        number("amount", 11, 14, sign: :minus),
        number("order", 17, 17).sequence(:group("batch")),
      ]),
      layout("note", 5, [literal(1, 1, "N"), line]),
    ],
    trailer: layout("trailer", 17, [
      literal(1, 1, "E"),
      line,
      number("lots", 7, 9).count(:named(["lot"])),
      number("sales", 11, 17, sign: :minus).total("amount", sales),
    ]),
  }
}

fn as_record(order: Order) -> Record {
  var record = Record("order", [
    ("id", whole(order.id)),
    ("bank", :text(order.bank)),
    ("day", whole(order.day)),
    ("kind", :text(if order.is_sale { "S" } else { "R" })),
    ("amount", whole(order.amount)),
  ])

  for _ in 0..order.notes { record = record.followed_by("note", []) }
  record
}

fn net(orders: [Order]) -> Int { orders.sum(order => order.amount) }

fn sales(orders: [Order]) -> Int { net(orders.filter(order => order.is_sale)) }

fn details(batch: Batch) -> Int { batch.sum(order => 1 + order.notes) }

fn line_count(lot: Lot) -> Int { 1 + lot.sum(batch => 2 + details(batch)) }

fn batch_fits(batch: Batch, limits: Limits) -> Bool {
  batch.size <= min(9, limits.orders_in_batch) and details(batch) <= 99 and -99 <= net(batch) <= 999
}

fn lot_fits(lot: Lot, limits: Limits) -> Bool {
  lot.size <= min(9, limits.batches_in_lot)
    and line_count(lot) <= 99
    and sales(lot.flat_map(batch => batch)).abs() <= limits.sales_in_lot * 100
}

// Each order joins the last batch if it can, or else the last lot, or else starts a lot.
fn plan(orders: [Order], limits: Limits) -> List<Lot> {
  var lots = List<Lot>()
  by_bank = orders.sorted_by(
    order => (
      orders.find_where(other => other.bank == order.bank) else 0,
      orders.find_where(other => other.bank == order.bank and other.day == order.day) else 0,
    )
  )

  for order in by_bank {
    if edit lots.last() is some(lot) and lot[0][0].bank == order.bank {
      batch = lot[lot.size - 1] + [order]
      joined = lot[..lot.size - 1] + [batch]
      if batch[0].day == order.day and batch_fits(batch, limits) and lot_fits(joined, limits) {
        lot = joined
        continue
      }

      if lot_fits(lot + [[order]], limits) {
        lot.push([order])
        continue
      }
    }

    lots.push([[order]])
  }

  lots
}

fn add_line(edit lines: List<Text>, kind: Str, rest: Str) {
  lines.push("{kind}{(lines.size + 1).zero_pad(4)}{rest}")
}

fn printed(lots: [Lot]) -> List<Text> {
  var lines = List<Text>(), all_sales = 0
  for lot in lots {
    add_line(edit lines, "L", " {lot[0][0].bank} {line_count(lot).zero_pad(2)} ")
    for batch_index, batch in lot {
      add_line(edit lines, "B", " {batch[0].day} {batch_index + 1}")
      for index, order in batch {
        kind = if order.is_sale { "S" } else { "R" }
        add_line(
          edit lines,
          kind,
          " {order.id.zero_pad(3)} {order.amount.zero_pad(4)}  {index + 1}",
        )
        for _ in 0..order.notes { add_line(edit lines, "N", "") }
      }

      add_line(edit lines, "T", " {details(batch).zero_pad(2)} {net(batch).zero_pad(3)}")
      all_sales += sales(batch)
    }
  }

  add_line(edit lines, "E", " {lots.size.zero_pad(3)} {all_sales.zero_pad(7)}")
  lines
}

// Some runs have many notes and some large amounts, so that each limit is at times the first.
fn random_orders(seed: u64, lowest: Int, highest: Int) -> List<Order> {
  var rng = random.new(seed), orders = List<Order>()
  most_notes = rng.below(3) * 8
  days = 1 + rng.below(3)
  for id in 0..rng.below(80) {
    orders.push(Order {
      id,
      bank: if rng.below(4) == 0 { "X" } else { "Y" },
      day: rng.below(days),
      is_sale: rng.below(3) == 0,
      amount: lowest + rng.below(highest - lowest + 1),
      notes: rng.below(most_notes + 1),
    })
  }

  orders
}

test "orders that each fit are always written, as the model writes them" (
  seed: u64,
  limits: Limits,
) {
  orders = random_orders(seed, -99, each(30, limits.sales_in_lot * 80))
  file = Format(declared(limits)).write(orders.map(as_record))
  expect file.lines.map(line => line.text) == printed(plan(orders, limits))
}

test "just the groups that the model can't fit are reported" (seed: u64, limits: Limits) {
  orders = random_orders(seed, -110, 1010)
  lots = plan(orders, limits)
  batches = lots.flat_map(lot => lot)
  expected = batches
      .filter(batch => not batch_fits(batch, limits))
      .map(batch => ("net", batch[0].id))
    + lots.filter(lot => not lot_fits(lot, limits)).map(lot => ("total of amount", lot[0][0].id))

  format = Format(declared(limits))
  file = format.write(orders.map(as_record)) catch misfits {
    expect misfits.all.map(misfit => (misfit.field[..], misfit.place))
      == expected.map(((field, id)) => (field, Place.group(id)))
    return
  }

  expect expected.is_empty()
  expect file.lines.map(line => line.text) == printed(lots)
}
