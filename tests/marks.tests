// A number field can have its decimal point written out, as a point or a comma.
import fixedwidth {
  DecimalMark, Field, FileLayout, Padding, Record, Sign, Value, amount, max_total, number, whole,
}
import ./support/helpers { file_of, layout, lines_of, misfits_in, mistakes_in, shown }
import ./support/ledgers { contra, ledger, payments }

type Mills = Decimal(3)

fn mills(n: Mills) -> Value { amount(n) }

fn pointed(width: Int, sign: Sign = :unsigned, padding: Padding = :zeros) -> Field {
  number("f", 1, width, 2, sign, padding, :point)
}

test shown {
  pointed(7), mills(12.5)                              => "0012.50"
  pointed(7), mills(0)                                 => "0000.00"
  number("f", 1, 7, 2, mark: :comma), mills(12.5)      => "0012,50"
  number("f", 1, 7, 2), mills(12.5)                    => "0001250"
  pointed(7, :minus), mills(-0.05)                     => "-000.05"
  pointed(7, :minus, :spaces), mills(-0.05)            => "  -0.05"
  pointed(7, :minus, :spaces), mills(3)                => "   3.00"
  pointed(7, :leading, :spaces), mills(0)              => "  +0.00"
  pointed(7, :trailing), mills(-12.5)                  => "012.50-"
  pointed(7, :trailing_minus, :spaces), mills(0.5)     => "  0.50 "
  pointed(7, :overpunch), mills(-12.5)                 => `0012.5}`
  pointed(7, :leading_overpunch), mills(-12.5)         => `}012.50`
  pointed(7, :leading_overpunch, :spaces), mills(0.05) => `   {.05`
  pointed(7), mills(1.005)                             => "has more than 2 decimal places"
  number("f", 1, 7, 3, mark: :point), mills(1.005)     => "001.005"
  pointed(4), mills(1.5)                               => "1.50"
  pointed(7), mills(9999.99)                           => "9999.99"
  pointed(7), mills(10_000)                            => "needs 8 columns, and has 7"
  pointed(4, :minus), mills(-0.05)                     => "needs 5 columns, and has 4"
}

test "a number that's left out has no mark" {
  (padding, blank) = each((Padding.spaces, "       "), (:zeros, "0000000"))
  field = pointed(7, each(Sign.all)).optional(padding)
  expect lines_of(file_of(field), [Record("item", [])]) == [blank]
}

test "a fixed number has its mark" {
  expect lines_of(file_of(pointed(7).fixed(whole(3))), [Record("item", [])]) == ["0003.00"]
  expect mistakes_in(file_of(pointed(4).fixed(whole(10))))
    == ["item, f: its fixed value needs 5 columns, and has 4"]
}

test "a mark needs decimal places" {
  field = number("f", 1, 7, sign: each(Sign.all), mark: each(DecimalMark.point, :comma))
  expect mistakes_in(file_of(each(field, field.fixed(whole(1)))))
    == ["item, f: has a decimal mark, and no decimal places"]
}

test "a field with a mark needs room for zero" {
  sign = each(Sign.all)
  needed = if sign is :leading | :trailing | :trailing_minus { 5 } else { 4 }
  expect mistakes_in(file_of(pointed(needed, sign))).is_empty()

  width = each(1..needed)
  expect mistakes_in(file_of(pointed(width, sign)))
    == ["item, f: needs {needed} columns to show zero with its decimal mark, and has {width}"]
}

fn counting(take field: Field, text: Str) -> FileLayout {
  count = number("n", 1, 1).count(:having("f", [text]))
  FileLayout { ..file_of(field), trailer: layout("end", 1, [count]) }
}

test "a condition selects a number as it's written, with its mark" {
  records = [1, 2, 1].map(n => Record("item", [("f", whole(n))]))
  expect lines_of(counting(pointed(5), "01.00"), records) == ["01.00", "02.00", "01.00", "2"]

  text = each("00100", "01,00", "001.0", " 1.00")
  expect mistakes_in(counting(pointed(5), text)) == ["end, n: f is never written as \"{text}\""]
}

test "a condition on a field whose mark is a mistake is still checked" {
  field = number("f", 1, each(1..4), each(0, 3), each(Sign.all), each(Padding.all), :point)
  mistakes = mistakes_in(counting(field, "1".repeat(field.last)))
  expect mistakes.size == 2 and mistakes[0].contains("decimal mark")
}

// Totals and balancing lines choose their own decimal marks, which take a column from their digits.

fn paid(mark: DecimalMark) -> Field { number("amount", 2, 7, 2, mark: mark) }

fn total(last: Int, mark: DecimalMark, sign: Sign = :unsigned) -> Field {
  number("total", 2, last, 2, sign, mark: mark).total("amount")
}

fn with_contra(take file: FileLayout, last: Int) -> FileLayout {
  file.groups[0].balancing = [contra(number("amount", 2, last, 2, :leading, mark: :comma))]
  file
}

test "a total and its amounts each choose their own mark" {
  expect lines_of(ledger(paid(:implied), total(8, :point)), payments([12.5, 0.75]))
    == ["P001250", "P000075", "T0013.25"]
  expect lines_of(ledger(paid(:point), total(8, :implied)), payments([12.5, 0.75]))
    == ["P012.50", "P000.75", "T0001325"]
}

test "a balancing line has its own mark, and the total includes it" {
  expect lines_of(with_contra(ledger(paid(:implied), total(8, :point)), 8), payments([12.5, 0.75]))
    == ["P001250", "P000075", "X-013,25", "T0000.00"]
}

test "a new batch starts before a total would need its mark's column" {
  expect lines_of(ledger(paid(:implied), total(5, :point)), payments([9, 0.99, 0.01]))
    == ["P000900", "P000099", "T9.99", "P000001", "T0.01"]
}

test "a new batch starts before an amount would need its mark's column" {
  expect lines_of(
    with_contra(ledger(paid(:implied), total(5, :point)), 6),
    payments([9, 0.99, 0.01]),
  ) == ["P000900", "P000099", "X-9,99", "T0.00", "P000001", "X-0,01", "T0.00"]
}

test "a total with no room for its minus sign starts a new batch before it would be negative" {
  file = ledger(number("amount", 2, 7, 2, :minus), total(5, :point, :minus))
  expect lines_of(file, payments([0.01, -0.02, 0.05]))
    == ["P000001", "T0.01", "P-00002", "P000005", "T0.03"]
  expect misfits_in(file, payments([-0.02]))
    == ["group from records[0], tail, total: needs 5 columns, and has 4"]
}

test "a hash total keeps the digits that fit beside its mark" {
  hash = number("hash", 2, 5, 2, mark: :point).hash_total("amount")
  expect lines_of(ledger(paid(:point), hash), payments([123.45, 6.6]))
    == ["P123.45", "P006.60", "T0.05"]
}

test "a limit is on the number, whatever its mark" {
  var file = ledger(paid(:comma), total(6, :point))
  file.groups[0].limits = [max_total("amount", whole(10))]
  expect lines_of(file, payments([9.5, 0.5, 0.01]))
    == ["P009,50", "P000,50", "T10.00", "P000,01", "T00.01"]
}

test "an amount that's left out adds nothing" {
  var file = ledger(paid(:point), total(5, :point))
  file.details[0].fields[1].source = :optional(:zeros)
  expect lines_of(file, payments([1.5]) + [Record("pay", [])]) == ["P001.50", "P000000", "T1.50"]
}
