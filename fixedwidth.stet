// Writes fixed-column batch files from typed layouts, filling in sequence numbers, counts and
// control totals for nested groups.
//
// Declare a FileLayout, check it once with `Format(…)`, and pass your records to `Format.write`.
// A field's `first` and `last` are its columns, counted from 1. README.md has an example.

pub module

import decimal { Places }
import time
import ./src/checking
import ./src/formats
import ./src/layouts
import ./src/numbers
import ./src/pictures
import ./src/reason
import ./src/records
import ./src/results
import ./src/values

// Declaring a file.
pub type Format = formats.Format
pub type BadLayout = checking.BadLayout
pub type FileLayout = layouts.FileLayout
pub type Group = layouts.Group
pub type Limit = layouts.Limit
pub type Blocks = layouts.Blocks
pub type LineEnding = layouts.LineEnding
pub type Layout = layouts.Layout
pub type Field = layouts.Field
pub type Source = layouts.Source
pub type Measure = layouts.Measure
pub type Selection = layouts.Selection
pub type Sequence = layouts.Sequence
pub type Scope = layouts.Scope
pub type Balance = layouts.Balance

// How a field looks.
pub type Picture = pictures.Picture
pub type TextPicture = pictures.TextPicture
pub type NumberPicture = pictures.NumberPicture
pub type DatePicture = pictures.DatePicture
pub type Align = pictures.Align
pub type Overflow = pictures.Overflow
pub type DateOrder = pictures.DateOrder
pub type Sign = numbers.Sign
pub type Padding = numbers.Padding
pub type DecimalMark = numbers.DecimalMark

// Supplying records.
pub type Record = records.Record
pub type Detail = records.Detail
pub type Value = values.Value
pub type Number = values.Number

// What comes of writing.
pub type File = results.File
pub type Line = results.Line
pub type Place = results.Place
pub type Misfits = results.Misfits
pub type Misfit = results.Misfit
pub type Reason = reason.Reason
pub type Kind = reason.Kind

// A field of printable ASCII, padded with spaces. With `overflow: :cut`, text that's too long loses
// its end.
pub fn text(
  name: Str,
  first: Int,
  last: Int,
  overflow: Overflow = :refuse,
  align: Align = :left,
) -> Field {
  Field { name, first, last, picture: :text(TextPicture { align, overflow }) }
}

// A field that always has these characters, such as a record type.
pub fn literal(first: Int, last: Int, characters: Str) -> Field {
  text("\"{characters}\"", first, last).fixed(:text(characters))
}

// A field for an identifier that's supplied as a text of digits. It's padded with zeros.
pub fn digits(name: Str, first: Int, last: Int) -> Field {
  Field { name, first, last, picture: :digits }
}

// A field for a number, whose last `places` digits come after its decimal `mark`. That's implied,
// unless it's a `:point` or a `:comma`, which takes a column and always has a digit before it.
pub fn number(
  name: Str,
  first: Int,
  last: Int,
  places: Places = 0,
  sign: Sign = :unsigned,
  padding: Padding = :zeros,
  mark: DecimalMark = :implied,
) -> Field {
  Field { name, first, last, picture: :number(NumberPicture { places, sign, padding, mark }) }
}

// A field for a date. If its year has two digits, it takes the hundred years from `first_year`.
pub fn date(
  name: Str,
  first: Int,
  last: Int,
  order: DateOrder,
  first_year: time.Year = 2000,
) -> Field {
  Field { name, first, last, picture: :date(DatePicture { order, first_year }) }
}

// A limit on a count.
pub fn max_count(most: Int, take of: Selection = :details) -> Limit {
  Limit { measure: Measure { of }, most: whole(most) }
}

// A limit on the total of a detail field, on either side of zero. It holds with any balancing lines
// counted, and also for the caller's own records alone.
pub fn max_total(field: Str, take most: Value, take of: Selection = :details) -> Limit {
  Limit { measure: Measure { of, field }, most }
}

// A whole number, as a value for a number field.
pub fn whole(n: Int) -> Value { :number(Number(n, 0)) }

// An amount of any Decimal type, as a value for a number field.
pub fn amount<D: Decimal>(n: D) -> Value { :number(Number(n.units, D.places)) }
