import system { FakeLog, FakeStdout }

const expected = """
  101 1234567801987654321270107    A094101FIRST EXAMPLE BANK     HERON BAKERY
  5200HERON BAKERY                        1987654321PPDPAYROLL         270115   1123456780000001
  6229876543201001             0000215075               ANN LEE                 0123456780000001
  62298765432031415            0000198000               CHRISTOPHER MONTGOMERY  0123456780000002
  820000000201975308640000000000000000004130751987654321                         123456780000001
  5200HERON BAKERY                        1987654321PPDEXPENSES        270115   1123456780000002
  62211111111877-2             0000004310               BO DIAZ                 1123456780000003
  705TRAIN FARE                                                                      00010000003
  820000000200111111110000000000000000000043101987654321                         123456780000002
  9000002000001000000040208641975000000000000000000417385
  """

test "the payroll is an ACH file, and the bad one has three misfits" {
  var stdout = FakeStdout.new(), log = FakeLog.new()
  code = with Console = edit stdout, Log = edit log { main() }
  expect code == 0
  expect stdout.out.utf8_lossy() == expected.lines().map(line => line.pad_end(94) + "\n").join("")
  expect log.lines == [
    `refused: "records[0], entry, amount: is negative, and the field has no sign"`,
    `refused: "records[0], entry, name: has a character that isn't printable ASCII, at index 2"`,
    `refused: "records[1], entry, amount: needs 11 columns, and has 10"`,
  ]
}

const balanced = """
  101 1234567801987654321270107    A094101FIRST EXAMPLE BANK     HERON BAKERY
  5200HERON BAKERY                        1987654321PPDPAYROLL         270115   1123456780000001
  6229876543201001             0000215075               ANN LEE                 0123456780000001
  62298765432031415            0000198000               CHRISTOPHER MONTGOMERY  0123456780000002
  6271234567805500             0000413075               HERON BAKERY            0123456780000003
  820000000302098765420000004130750000004130751987654321                         123456780000001
  5200HERON BAKERY                        1987654321PPDEXPENSES        270115   1123456780000002
  62211111111877-2             0000004310               BO DIAZ                 1123456780000004
  705TRAIN FARE                                                                      00010000004
  6271234567805500             0000004310               HERON BAKERY            0123456780000005
  820000000300234567890000000043100000000043101987654321                         123456780000002
  9000002000002000000060233333331000000417385000000417385
  """

test "with an offset in each batch, the payroll's debits equal its credits" {
  format = Format(ach.file_layout(ach.Funding { routing: 123456780, account: "5500" }))
  expect payroll(format, sample_payments()).lines().map(line => Text(line))
    == balanced.lines().map(line => line.pad_end(94)) + List.filled(8, "9".repeat(94))
}
