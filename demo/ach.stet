// The layout of a US ACH file of PPD entries, such as a payroll. A real one also has to follow its
// bank's rules.
//
// An entry's code says whether it's a credit or a debit, as `credits` and `debits` list them. An
// entry with any other code is written, but is in neither total, and has no offset.
import fixedwidth {
  Blocks, Field, FileLayout, Group, Layout, Selection, date, digits, literal, number, text, whole,
}

const checking_credit = 22
const checking_debit = 27

// The company's own account, which pays for the entries.
pub data Funding { routing: Int, account: Text }

// With `funding`, the file is balanced: each batch ends with a debit of that account for its
// credits, and then a credit of it for its debits.
pub fn file_layout(funding: Funding? = none) -> FileLayout {
  // The entries and the offsets share one run of trace numbers.
  traced = Selection.named(
    if funding is none { ["entry"] } else { ["entry", "offset", "offset for debits"] }
  )
  var offsets = List<Layout>()
  if funding is some(account) {
    offsets.push(offset("offset", checking_debit, credits(), account, traced))
    offsets.push(offset("offset for debits", checking_credit, debits(), account, traced))
  }

  FileLayout {
    values: ["bank routing", "bank id", "bank name", "company id", "company", "created"],
    header: line("file header", [
      literal(1, 3, "101"),
      digits("bank routing", 5, 13),
      text("company id", 14, 23),
      date("created", 24, 29, :yymmdd),
      literal(34, 40, "A094101"),
      text("bank name", 41, 63, :cut),
      text("company", 64, 86, :cut),
    ]),
    groups: [Group { ..batch(), balancing: offsets }],
    details: [entry(traced), addenda(traced)],
    trailer: line("file control", [
      literal(1, 1, "9"),
      number("batches", 2, 7).count(:named(["batch"])),
      number("blocks", 8, 13).block_count(),
      number("entries and addenda", 14, 21).count(),
      number("entry hash", 22, 31).hash_total("routing"),
      number("debits", 32, 43, 2).total("amount", debits()),
      number("credits", 44, 55, 2).total("amount", credits()),
    ]),
    blocks: Blocks { lines: 10, filler: line("filler", [literal(1, 94, "9".repeat(94))]) },
  }
}

// Entries share a batch if they have the same purpose and date.
fn batch() -> Group {
  batch_number = number("batch number", 88, 94).sequence()
  Group {
    name: "batch",
    keys: ["purpose", "effective"],
    header: line("batch header", [
      literal(1, 4, "5200"),
      text("company", 5, 20, :cut),
      text("company id", 41, 50),
      literal(51, 53, "PPD"),
      text("purpose", 54, 63),
      date("effective", 70, 75, :yymmdd),
      literal(79, 79, "1"),
      digits("bank id", 80, 87),
      batch_number,
    ]),
    trailer: line("batch control", [
      literal(1, 4, "8200"),
      number("entries and addenda", 5, 10).count(),
      number("entry hash", 11, 20).hash_total("routing"),
      number("debits", 21, 32, 2).total("amount", debits()),
      number("credits", 33, 44, 2).total("amount", credits()),
      text("company id", 45, 54),
      digits("bank id", 80, 87),
      batch_number,
    ]),
  }
}

fn entry(traced: Selection) -> Layout {
  line("entry", [
    literal(1, 1, "6"),
    number("code", 2, 3),
    number("routing", 4, 11),
    number("check digit", 12, 12),
    text("account", 13, 29),
    number("amount", 30, 39, 2),
    text("id", 40, 54).optional(),
    text("name", 55, 76, :cut),
    number("addenda", 79, 79).count(:named(["addenda"])),
    digits("bank id", 80, 87),
    number("trace", 88, 94).sequence(of: traced),
  ])
}

fn addenda(traced: Selection) -> Layout {
  line("addenda", [
    literal(1, 3, "705"),
    text("note", 4, 83, :cut),
    number("addenda number", 84, 87).sequence(:record),
    number("entry's trace", 88, 94).sequence(of: traced),
  ])
}

fn offset(name: Str, code: Int, take of: Selection, funding: Funding, traced: Selection) -> Layout {
  line(name, [
    literal(1, 1, "6"),
    number("code", 2, 3).fixed(whole(code)),
    number("routing", 4, 11).fixed(whole(funding.routing / 10)),
    number("check digit", 12, 12).fixed(whole(funding.routing % 10)),
    text("account", 13, 29).fixed(:text(funding.account)),
    number("amount", 30, 39, 2).balance("amount", of),
    text("company", 55, 76, :cut),
    number("addenda", 79, 79).count(:named(["addenda"])),
    digits("bank id", 80, 87),
    number("trace", 88, 94).sequence(of: traced),
  ])
}

fn credits() -> Selection { codes([(21, 24), (31, 34), (41, 44), (51, 54)]) }

fn debits() -> Selection { codes([(26, 29), (36, 39), (46, 49), (55, 56)]) }

// Each range includes its last code.
fn codes(ranges: [(Int, Int)]) -> Selection {
  :having(
    "code",
    ranges.flat_map(((first, last)) => List.filled_by(last - first + 1, at => "{first + at}")),
  )
}

fn line(name: Str, take fields: List<Field>) -> Layout { Layout { name, length: 94, fields } }
