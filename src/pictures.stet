// A picture says what kind of value a field takes, and how it looks in the field's columns.
import decimal { Places }
import time
import ./numbers { DecimalMark, Padding, Sign, in_digits }
import ./reading { are_digits, is_printable, number_in, spells }
import ./reason { Kind, Reason }
import ./values { Number, Value }

pub type Picture = text(TextPicture) | digits | number(NumberPicture) | date(DatePicture)

pub type Align = left | right

// What happens to text that's longer than its field.
pub type Overflow = refuse | cut

pub data TextPicture { align: Align, overflow: Overflow }

pub data NumberPicture {
  places: Places,
  sign: Sign,
  padding: Padding,
  mark: DecimalMark = :implied,
}

pub data DatePicture { order: DateOrder, first_year: time.Year }

// A ddd is the day of the year.
pub table DateOrder | width: Size | has_century: Bool {
  yyyymmdd          | 8           | true
  ddmmyyyy          | 8           | true
  mmddyyyy          | 8           | true
  yyyyddd           | 7           | true
  yymmdd            | 6           | false
  ddmmyy            | 6           | false
  mmddyy            | 6           | false
  yyddd             | 5           | false
}

// What goes in a field's columns. For a number, `units` is what the digits say, which is what a
// total adds up. For anything else it's 0.
internal data Cell { bytes: List<u8>, units: Int = 0 }

// Returns `value` in exactly `width` columns.
internal fn Picture.encode(self, value: Value, width: Size) -> Cell {
  claim if succeeds { result.bytes.size == width and is_printable(result.bytes) }
  claim if succeeds { shows(self, result.bytes, result.units, value) }
  claim succeeds == fits(self, width, value)

  match self {
    :text(picture) => {
      :text(text) = value else fail Reason.wrong_kind(:text)
      Cell { bytes: encode_text(text, width, picture) }
    }
    :digits => {
      :text(text) = value else fail Reason.wrong_kind(:text)
      Cell { bytes: encode_digits(text, width) }
    }
    :number(picture) => {
      :number(number) = value else fail Reason.wrong_kind(:number)
      encode_number(number, width, picture)
    }
    :date(picture) => {
      :date(date) = value else fail Reason.wrong_kind(:date)
      Cell { bytes: encode_digits(date_digits(date, picture), width) }
    }
  }
}

// Whether some value is written as `text`.
internal fn Picture.can_show(self, text: Str) -> Bool {
  match self {
    :text(_) => text.bytes.all(byte => ' ' <= byte <= '~')
    :digits => text.bytes.all(byte => byte.is_digit())
    :date(picture) => {
      days = picture.days_in_year_of(text) else return false
      days.any(day => (@encode(:date(day), text.size) catch _ { return false }).bytes == text.bytes)
    }
    :number(picture) => {
      digits = text.bytes.filter_map(numbers.digit_in).utf8_lossy()
      ["", "-"].any(sign => {
        units = "{sign}{digits}".to_int() else return false
        (picture.encode(units, text.size) catch _ { return false }) == text.bytes
      })
    }
  }
}

// Returns the days of the year that's in a date's columns, or none if there's no year there.
fn DatePicture.days_in_year_of(self, text: Str) -> List<time.Date>? {
  date = text.last_bytes(@order.width)
  size = if @order.has_century { 4 } else { 2 }
  digits = if @order.name.starts_with("y") { date.first_bytes(size) } else { date.last_bytes(size) }
  shown = try digits.to_int()
  year = if @order.has_century { shown } else { @first_year + (shown - @first_year).floor_mod(100) }
  (try time.Date.of(year, 1, 1)).through(try time.Date.of(year, 12, 31))
}

// Whether some columns say just what a value does, and if it's a number, whether they say `units`.
internal spec fn shows(picture: Picture, columns: [u8], units: Int, value: Value) -> Bool {
  match picture {
    :text(style) => value is :text(text) and shows_text(style, columns, text.bytes)
    :digits => value is :text(text) and shows_digits(columns, text.bytes)
    :number(style) => value is :number(number) and shows_number(style, columns, units, number)
    :date(style) => value is :date(date) and shows_date(style, columns, date)
  }
}

internal spec fn shows_text(picture: TextPicture, columns: [u8], text: [u8]) -> Bool {
  if text.size > columns.size {
    return picture.overflow is :cut and columns == text[..columns.size]
  }

  spaces = repeated_byte(' ', columns.size - text.size)
  columns == if picture.align is :left { text + spaces } else { spaces + text }
}

internal spec fn shows_digits(columns: [u8], digits: [u8]) -> Bool {
  columns == repeated_byte('0', columns.size - digits.size) + digits
}

internal spec fn shows_number(
  picture: NumberPicture,
  columns: [u8],
  units: Int,
  number: Number,
) -> Bool {
  number_in(columns, picture) == some(units)
    and number.places <= picture.places
    and units == number.units * Int(10).power(picture.places - number.places)
}

internal spec fn shows_date(picture: DatePicture, columns: [u8], date: time.Date) -> Bool {
  width = picture.order.width
  width <= columns.size and reads_as_date(picture, columns[columns.size - width..], date)
}

spec fn reads_as_date(picture: DatePicture, columns: [u8], date: time.Date) -> Bool {
  size = if picture.order.has_century { 4 } else { 2 }
  year = if picture.order.has_century { date.year } else { date.year % 100 }
  is_in_century(picture, date) and match picture.order {
    :yyyymmdd | :yymmdd => has(columns, 0, size, year)
      and has(columns, size, 2, date.month)
      and has(columns, size + 2, 2, date.day)
    :ddmmyyyy | :ddmmyy => has(columns, 0, 2, date.day)
      and has(columns, 2, 2, date.month)
      and has(columns, 4, size, year)
    :mmddyyyy | :mmddyy => has(columns, 0, 2, date.month)
      and has(columns, 2, 2, date.day)
      and has(columns, 4, size, year)
    :yyyyddd | :yyddd => has(columns, 0, size, year) and has(columns, size, 3, date.day_of_year())
  }
}

// Whether the `size` columns from `at` are the digits of `n`.
spec fn has(columns: [u8], at: Int, size: Int, n: Int) -> Bool {
  0 <= at <= at + size <= columns.size and spells(columns[at..at + size], n)
}

spec fn is_in_century(picture: DatePicture, date: time.Date) -> Bool {
  picture.order.has_century or picture.first_year <= date.year < picture.first_year + 100
}

// Whether a value can be written in `width` columns, with nothing lost but what may be cut.
internal spec fn fits(picture: Picture, width: Int, value: Value) -> Bool {
  opaque

  match picture {
    :text(style) => value is :text(text)
      and is_printable(text.bytes)
      and (text.size <= width or style.overflow is :cut)
    :digits => value is :text(text) and are_digits(text.bytes) and text.size <= width
    :number(style) => {
      :number(number) = value else return false
      if number.places > style.places { return false }
      units = number.units * Int(10).power(style.places - number.places)
      numbers.fits(units, width, style) and Int.min_value() <= units <= Int.max_value()
    }
    :date(style) =>
      value is :date(date) and is_in_century(style, date) and style.order.width <= width
  }
}

fn encode_text(text: [u8], width: Size, picture: TextPicture) -> List<u8> {
  claim succeeds == (is_printable(text) and (text.size <= width or picture.overflow is :cut))
  claim if succeeds {
    result.size == width and is_printable(result) and shows_text(picture, result, text)
  }

  // A line break would end the line early, and any other character outside this range would move
  // the later columns or be misread by a system that takes one byte for each.
  if text.find_where(byte => not ' ' <= byte <= '~') is some(at) { fail Reason.unprintable(at) }

  if text.size > width {
    if picture.overflow is :refuse { fail Reason.too_long(text.size, width) }
    return copy text[..width]
  }

  match picture.align {
    :left => {
      var padded = copy text
      padded.grow_to(width, ' ')
      padded
    }
    :right => numbers.pad_left(text, width - text.size, ' ')
  }
}

fn encode_digits(text: [u8], width: Size) -> List<u8> {
  if text.is_empty() or not text.all(byte => byte.is_digit()) { fail Reason.not_digits }
  if text.size > width { fail Reason.too_long(text.size, width) }
  numbers.pad_left(text, width - text.size, '0')
}

fn encode_number(number: Number, width: Size, picture: NumberPicture) -> Cell {
  units = number.units_at(picture.places) else fail Reason.too_many_places(picture.places)
  bytes = picture.encode(units, width)

  // With each amount an Int, no total of them can overflow an i128.
  Cell { bytes, units: Int.of(units) else fail Reason.beyond_int }
}

internal fn NumberPicture.encode(self, units: i128, width: Size) -> List<u8> {
  numbers.encode(units, width, self)
}

fn date_digits(date: time.Date, picture: DatePicture) -> Text {
  claim succeeds == is_in_century(picture, date)
  claim if succeeds {
    result.size == picture.order.width
      and are_digits(result.bytes)
      and reads_as_date(picture, result.bytes, date)
  }

  // Outside its century, a two-digit year would be read as another year.
  if not picture.order.has_century and not 0 <= date.year - picture.first_year < 100 {
    fail Reason.outside_century(picture.first_year)
  }

  year = if picture.order.has_century {
    in_digits(date.year, 4)
  } else {
    in_digits(date.year % 100, 2)
  }

  month = in_digits(date.month, 2)
  day = in_digits(date.day, 2)
  match picture.order {
    :yyyymmdd | :yymmdd => "{year}{month}{day}"
    :ddmmyyyy | :ddmmyy => "{day}{month}{year}"
    :mmddyyyy | :mmddyy => "{month}{day}{year}"
    :yyyyddd | :yyddd => "{year}{in_digits(date.day_of_year(), 3)}"
  }
}
