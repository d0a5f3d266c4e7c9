// The proofs start from a finished declaration, so they can't see an option that's dropped on the
// way there.
import fixedwidth { FileLayout, Record, Value, date, digits, number, text, whole }
import time
import ./support/helpers { layout, lines_of, shown }

fn in_year(year: Int) -> Value { :date(time.Date.of(year, 2, 3) else panic("that's a date")) }

fn outside(century: Int) -> Text {
  "has a two-digit year, which must be in the century from {century}"
}

test shown {
  text("f", 2, 4), :text("ab")                              => " ab "
  text("f", 2, 4, align: :right), :text("ab")               => "  ab"
  text("f", 2, 4), :text("abcd")                            => "needs 4 columns, and has 3"
  text("f", 2, 4, overflow: :cut), :text("abcd")            => " abc"
  digits("f", 2, 4), :text("7")                             => " 007"
  number("f", 2, 4), whole(7)                               => " 007"
  number("f", 2, 4), whole(-7)                              => "is negative, and the field has no sign"
  number("f", 2, 5, 1, :leading, :spaces), whole(7)         => "  +70"
  date("f", 1, 6, :ddmmyy), in_year(2000)                   => "030200"
  date("f", 1, 6, :ddmmyy), in_year(2099)                   => "030299"
  date("f", 1, 6, :ddmmyy), in_year(1999)                   => outside(2000)
  date("f", 1, 6, :yymmdd, first_year: 1950), in_year(1950) => "500203"
  date("f", 1, 6, :yymmdd, first_year: 1950), in_year(2050) => outside(1950)
}

test "a hash total covers only its selection" {
  hash = number("hash", 1, 1).hash_total("n", :having("code", ["a"]))
  file = FileLayout {
    details: [layout("item", 2, [text("code", 1, 1), number("n", 2, 2)])],
    trailer: layout("trailer", 1, [hash]),
  }

  records = ["a", "b", "a"].map(code => Record("item", [("code", :text(code)), ("n", whole(7))]))
  expect lines_of(file, records) == ["a7", "b7", "a7", "4"]
}
