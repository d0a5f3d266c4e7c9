import fixedwidth { Format }
import ./ach_fixtures { entry_for, file_values, funding, number_in }

// Returns the lines of a funded file with one batch. Each entry is a code and its cents.
fn funded(entries: [(Int, Int)]) -> List<Text> {
  records = List.filled_by(entries.size, at => entry_for(at, entries[at].0, entries[at].1))
  Format(file_layout(funding())).write(records, file_values()).lines.map(line => line.text)
}

// Returns the code, the cents and the trace number of each entry for the funding account.
fn offsets_in(lines: [Text]) -> List<(Int, Int, Int)> {
  lines
    .filter(line => line.starts_with("6") and line[3..].starts_with("1234567805500 "))
    .map(line => (number_in(line, 2, 3), number_in(line, 30, 39), number_in(line, 88, 94)))
}

// Returns the debits and the credits of the batch control, and then of the file control.
fn controls_in(lines: [Text]) -> List<(Int, Int)> {
  lines.filter_map(line => match line[..2] {
    "82" => (number_in(line, 21, 32), number_in(line, 33, 44))
    "90" => (number_in(line, 32, 43), number_in(line, 44, 55))
    else => none
  })
}

test "a loan credit is in the totals and the offset" {
  lines = funded([(22, 100_00), (52, 30_00)])
  expect offsets_in(lines) == [(27, 130_00, 3)]
  expect controls_in(lines) == [(130_00, 130_00), (130_00, 130_00)]
}

test "a debit gets an offset of its own" {
  lines = funded([(22, 100_00), (27, 30_00)])
  expect offsets_in(lines) == [(27, 100_00, 3), (22, 30_00, 4)]
  expect controls_in(lines) == [(130_00, 130_00), (130_00, 130_00)]
}

fn is_credit(code: Int) -> Bool { code is 21..=24 | 31..=34 | 41..=44 | 51..=54 }

fn is_debit(code: Int) -> Bool { code is 26..=29 | 36..=39 | 46..=49 | 55 | 56 }

// Audits the text as a bank would, with the offsets as entries like any other.
fn expect_to_add_up(entries: [(Int, Int)]) {
  lines = funded(entries)
  written = lines
    .filter(line => line.starts_with("6"))
    .map(line => (number_in(line, 2, 3), number_in(line, 30, 39)))
  debits = written.sum(((code, cents)) => if is_debit(code) { cents } else { 0 })
  credits = written.sum(((code, cents)) => if is_credit(code) { cents } else { 0 })
  expect written[..entries.size] == entries and debits == credits
  expect controls_in(lines) == [(debits, credits), (debits, credits)]
}

test "a funded file adds up, whatever an entry's code" {
  expect_to_add_up([(22, 100_00), (each(0..100), 30_00)])
}

type Code = Int where 20 <= it <= 59
type Cents = Int where 0 <= it <= 999_99

test "a funded file of any entries adds up" (first: (Code, Cents), more: List<(Code, Cents)>) {
  expect_to_add_up(([first] + more).map(((code, cents)) => (Int(code), Int(cents))))
}
