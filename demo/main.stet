// Prints a small payroll as an ACH file, and then logs what's wrong with a second one.
import fixedwidth { Format, Record, Value, amount, whole }
import time
import ./ach

type Usd = Decimal(2)

data Payment {
  name: Text,
  routing: Int,
  account: Text,
  pay: Usd,
  purpose: Text = "PAYROLL",
  note: Text? = none,
}

fn as_record(payment: Payment, payday: time.Date) -> Record {
  entry = Record("entry", [
    ("purpose", :text(payment.purpose)),
    ("effective", :date(payday)),
    ("code", whole(22)),  // A credit to a checking account.
    ("routing", whole(payment.routing / 10)),
    ("check digit", whole(payment.routing % 10)),
    ("account", :text(payment.account)),
    ("amount", amount(payment.pay)),
    ("name", :text(payment.name)),
  ])

  if payment.note is some(note) {
    entry.followed_by("addenda", [("note", :text(note))])
  } else {
    entry
  }
}

fn payroll(format: Format, payments: [Payment]) -> Text {
  created = time.Date.of(2027, 1, 7) else panic("that's a date")
  payday = time.Date.of(2027, 1, 15) else panic("that's a date")
  values: List<(Text, Value)> = [
    ("bank routing", :text("123456780")),
    ("bank id", :text("12345678")),
    ("bank name", :text("FIRST EXAMPLE BANK")),
    ("company id", :text("1987654321")),
    ("company", :text("HERON BAKERY")),
    ("created", :date(created)),
  ]

  format.write(payments.map(payment => as_record(payment, payday)), values).text()
}

fn sample_payments() -> List<Payment> {
  [
    Payment { name: "ANN LEE", routing: 987654320, account: "1001", pay: 2150.75 },
    Payment {
      name: "BO DIAZ",
      routing: 111111118,
      account: "77-2",
      pay: 43.1,
      purpose: "EXPENSES",
      note: "TRAIN FARE",
    },
    Payment {
      name: "CHRISTOPHER MONTGOMERY-SMITH",
      routing: 987654320,
      account: "31415",
      pay: 1980,
    },
  ]
}

fn main() {
  format = Format(ach.file_layout())
  for line in payroll(format, sample_payments()).lines() { Console.print(line) }

  _ = payroll(format, [
    Payment { name: "ZOË PARK", routing: 987654320, account: "1002", pay: -5 },
    Payment { name: "ANN LEE", routing: 987654320, account: "1001", pay: 100_000_000 },
  ]) catch misfits {
    for misfit in misfits.all { Log.line("refused: {misfit}") }
  }
}
