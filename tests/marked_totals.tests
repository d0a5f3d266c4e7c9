// Totals and balancing lines choose their own decimal marks, which take a column from their digits.
import fixedwidth { DecimalMark, Field, FileLayout, Record, Sign, amount, max_total, number, whole }
import ./support/helpers { lines_of, misfits_in }
import ./support/ledgers { contra, ledger, payments }

fn paid(mark: DecimalMark) -> Field { number("amount", 2, 7, 2, mark: mark) }

fn total(last: Int, mark: DecimalMark, sign: Sign = :unsigned) -> Field {
  number("total", 2, last, 2, sign, mark: mark).total("amount")
}

fn with_contra(take file: FileLayout, last: Int) -> FileLayout {
  file.groups[0].balancing = [contra(number("amount", 2, last, 2, :leading, mark: :comma))]
  file
}

test "a total and its amounts each choose their own mark" {
  expect lines_of(ledger(paid(:implied), total(8, :point)), payments([12.5, 0.75]))
    == ["P001250", "P000075", "T0013.25"]
  expect lines_of(ledger(paid(:point), total(8, :implied)), payments([12.5, 0.75]))
    == ["P012.50", "P000.75", "T0001325"]
}

test "a balancing line has its own mark, and the total includes it" {
  expect lines_of(with_contra(ledger(paid(:implied), total(8, :point)), 8), payments([12.5, 0.75]))
    == ["P001250", "P000075", "X-013,25", "T0000.00"]
}

test "a new batch starts before a total would need its mark's column" {
  expect lines_of(ledger(paid(:implied), total(5, :point)), payments([9, 0.99, 0.01]))
    == ["P000900", "P000099", "T9.99", "P000001", "T0.01"]
}

test "a new batch starts before an amount would need its mark's column" {
  expect lines_of(
    with_contra(ledger(paid(:implied), total(5, :point)), 6),
    payments([9, 0.99, 0.01]),
  ) == ["P000900", "P000099", "X-9,99", "T0.00", "P000001", "X-0,01", "T0.00"]
}

test "a total with no room for its minus sign starts a new batch before it would be negative" {
  file = ledger(number("amount", 2, 7, 2, :minus), total(5, :point, :minus))
  expect lines_of(file, payments([0.01, -0.02, 0.05]))
    == ["P000001", "T0.01", "P-00002", "P000005", "T0.03"]
  expect misfits_in(file, payments([-0.02]))
    == ["group from records[0], tail, total: needs 5 columns, and has 4"]
}

test "a hash total keeps the digits that fit beside its mark" {
  hash = number("hash", 2, 5, 2, mark: :point).hash_total("amount")
  expect lines_of(ledger(paid(:point), hash), payments([123.45, 6.6]))
    == ["P123.45", "P006.60", "T0.05"]
}

test "a limit is on the number, whatever its mark" {
  var file = ledger(paid(:comma), total(6, :point))
  file.groups[0].limits = [max_total("amount", whole(10))]
  expect lines_of(file, payments([9.5, 0.5, 0.01]))
    == ["P009,50", "P000,50", "T10.00", "P000,01", "T00.01"]
}

test "an amount that's left out adds nothing" {
  var file = ledger(paid(:point), total(5, :point))
  file.details[0].fields[1].source = :optional(:zeros)
  expect lines_of(file, payments([1.5]) + [Record("pay", [])]) == ["P001.50", "P000000", "T1.50"]
}
