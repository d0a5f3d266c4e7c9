// A number field can have its decimal point written out, as a point or a comma.
import fixedwidth {
  DecimalMark, Field, FileLayout, Padding, Record, Sign, Value, amount, number, whole,
}
import ./support/helpers { file_of, layout, lines_of, mistakes_in, shown }

type Mills = Decimal(3)

fn mills(n: Mills) -> Value { amount(n) }

fn pointed(width: Int, sign: Sign = :unsigned, padding: Padding = :zeros) -> Field {
  number("f", 1, width, 2, sign, padding, :point)
}

test shown {
  pointed(7), mills(12.5)                              => "0012.50"
  pointed(7), mills(0)                                 => "0000.00"
  number("f", 1, 7, 2, mark: :comma), mills(12.5)      => "0012,50"
  number("f", 1, 7, 2), mills(12.5)                    => "0001250"
  pointed(7, :minus), mills(-0.05)                     => "-000.05"
  pointed(7, :minus, :spaces), mills(-0.05)            => "  -0.05"
  pointed(7, :minus, :spaces), mills(3)                => "   3.00"
  pointed(7, :leading, :spaces), mills(0)              => "  +0.00"
  pointed(7, :trailing), mills(-12.5)                  => "012.50-"
  pointed(7, :trailing_minus, :spaces), mills(0.5)     => "  0.50 "
  pointed(7, :overpunch), mills(-12.5)                 => `0012.5}`
  pointed(7, :leading_overpunch), mills(-12.5)         => `}012.50`
  pointed(7, :leading_overpunch, :spaces), mills(0.05) => `   {.05`
  pointed(7), mills(1.005)                             => "has more than 2 decimal places"
  number("f", 1, 7, 3, mark: :point), mills(1.005)     => "001.005"
  pointed(4), mills(1.5)                               => "1.50"
  pointed(7), mills(9999.99)                           => "9999.99"
  pointed(7), mills(10_000)                            => "needs 8 columns, and has 7"
  pointed(4, :minus), mills(-0.05)                     => "needs 5 columns, and has 4"
}

test "a number that's left out has no mark" {
  (padding, blank) = each((Padding.spaces, "       "), (:zeros, "0000000"))
  field = pointed(7, each(Sign.all)).optional(padding)
  expect lines_of(file_of(field), [Record("item", [])]) == [blank]
}

test "a fixed number has its mark" {
  expect lines_of(file_of(pointed(7).fixed(whole(3))), [Record("item", [])]) == ["0003.00"]
  expect mistakes_in(file_of(pointed(4).fixed(whole(10))))
    == ["item, f: its fixed value needs 5 columns, and has 4"]
}

test "a mark needs decimal places" {
  field = number("f", 1, 7, sign: each(Sign.all), mark: each(DecimalMark.point, :comma))
  expect mistakes_in(file_of(each(field, field.fixed(whole(1)))))
    == ["item, f: has a decimal mark, and no decimal places"]
}

test "a field with a mark needs room for zero" {
  sign = each(Sign.all)
  needed = if sign is :leading | :trailing | :trailing_minus { 5 } else { 4 }
  expect mistakes_in(file_of(pointed(needed, sign))).is_empty()

  width = each(1..needed)
  expect mistakes_in(file_of(pointed(width, sign)))
    == ["item, f: needs {needed} columns to show zero with its decimal mark, and has {width}"]
}

fn counting(take field: Field, text: Str) -> FileLayout {
  count = number("n", 1, 1).count(:having("f", [text]))
  FileLayout { ..file_of(field), trailer: layout("end", 1, [count]) }
}

test "a condition selects a number as it's written, with its mark" {
  records = [1, 2, 1].map(n => Record("item", [("f", whole(n))]))
  expect lines_of(counting(pointed(5), "01.00"), records) == ["01.00", "02.00", "01.00", "2"]

  text = each("00100", "01,00", "001.0", " 1.00")
  expect mistakes_in(counting(pointed(5), text)) == ["end, n: f is never written as \"{text}\""]
}

test "a condition on a field whose mark is a mistake is still checked" {
  field = number("f", 1, each(1..4), each(0, 3), each(Sign.all), each(Padding.all), :point)
  mistakes = mistakes_in(counting(field, "1".repeat(field.last)))
  expect mistakes.size == 2 and mistakes[0].contains("decimal mark")
}
