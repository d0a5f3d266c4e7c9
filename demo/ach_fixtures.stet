// What ach.tests and test/large.stet share. It isn't a .tests file, since a script can't import
// one.
import fixedwidth { Number, Record, Value, whole }
import time
import ./ach { Funding }

pub fn funding() -> Funding { Funding { routing: 123456780, account: "5500" } }

pub fn file_values() -> List<(Text, Value)> {
  [
    ("bank routing", :text("123456780")),
    ("bank id", :text("12345678")),
    ("bank name", :text("BANK")),
    ("company id", :text("1987654321")),
    ("company", :text("COMPANY")),
    ("created", today()),
  ]
}

// Each employee has a bank and an account of their own. All entries have the same keys.
pub fn entry_for(employee: Int, code: Int, cents: Int) -> Record {
  Record("entry", [
    ("purpose", :text("PAYROLL")),
    ("effective", today()),
    ("code", whole(code)),
    ("routing", whole(98_000_000 + employee)),
    ("check digit", whole(employee % 10)),
    ("account", :text("{employee}")),
    ("amount", :number(Number(cents, 2))),
    ("name", :text("EMPLOYEE {employee}")),
  ])
}

pub data NotANumber { line: Text }

// Returns the number in these columns of an ACH line.
pub fn number_in(line: Str, first: Int, last: Int) -> Int {
  require line.size == 94 and line.is_ascii()

  line[first - 1..last].parse_digits(10) else fail NotANumber { line }
}

fn today() -> Value { :date(time.Date.of(2027, 1, 7) else panic("that's a date")) }
