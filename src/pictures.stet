// A picture says what kind of value a field takes, and how it looks in the field's columns.
import decimal { Places }
import time
import ./numbers { Padding, Sign }
import ./reading { is_printable, number_in }
import ./reason { Kind, Reason }
import ./values { Number, Value }

pub type Picture = text(TextPicture) | digits | number(NumberPicture) | date(DatePicture)

pub type Align = left | right

// What happens to text that's longer than its field.
pub type Overflow = refuse | cut

pub data TextPicture { align: Align, overflow: Overflow }
pub data NumberPicture { places: Places, sign: Sign, padding: Padding }
pub data DatePicture { order: DateOrder, first_year: time.Year }

// A ddd is the day of the year.
pub table DateOrder | width: Size | has_century: Bool {
  yyyymmdd          | 8           | true
  ddmmyyyy          | 8           | true
  mmddyyyy          | 8           | true
  yyyyddd           | 7           | true
  yymmdd            | 6           | false
  ddmmyy            | 6           | false
  mmddyy            | 6           | false
  yyddd             | 5           | false
}

// What goes in a field's columns. For a number, `units` is what the digits say, which is what a
// total adds up. For anything else it's 0.
internal data Cell { bytes: List<u8>, units: Int = 0 }

// Returns `value` in exactly `width` columns.
internal fn Picture.encode(self, value: Value, width: Size) -> Cell {
  claim if succeeds { result.bytes.size == width and is_printable(result.bytes) }
  claim if succeeds { shows(self, result.bytes, result.units, value) }

  match self {
    :text(picture) => {
      :text(text) = value else fail Reason.wrong_kind(:text)
      Cell { bytes: encode_text(text, width, picture) }
    }
    :digits => {
      :text(text) = value else fail Reason.wrong_kind(:text)
      Cell { bytes: encode_digits(text, width) }
    }
    :number(picture) => {
      :number(number) = value else fail Reason.wrong_kind(:number)
      encode_number(number, width, picture)
    }
    :date(picture) => {
      :date(date) = value else fail Reason.wrong_kind(:date)
      Cell { bytes: encode_digits(date_digits(date, picture), width) }
    }
  }
}

// Whether some value is written as `text`. For a date, any digits pass.
internal fn Picture.can_show(self, text: Str) -> Bool {
  match self {
    :text(_) => text.bytes.all(byte => ' ' <= byte <= '~')
    :digits | :date(_) => text.bytes.all(byte => byte.is_digit())
    :number(picture) => {
      digits = text.bytes.filter_map(numbers.digit_in).utf8_lossy()
      ["", "-"].any(sign => {
        units = "{sign}{digits}".to_int() else return false
        (picture.encode(units, text.size) catch _ { return false }) == text.bytes
      })
    }
  }
}

// Whether some columns say just what a value does, and if it's a number, whether they say `units`.
// It doesn't go into a date's digits.
internal spec fn shows(picture: Picture, columns: [u8], units: Int, value: Value) -> Bool {
  match picture {
    :text(style) => value is :text(text) and shows_text(style, columns, text.bytes)
    :digits => value is :text(text) and shows_digits(columns, text.bytes)
    :number(style) => value is :number(number) and shows_number(style, columns, units, number)
    :date(_) => value is :date(_)
  }
}

internal spec fn shows_text(picture: TextPicture, columns: [u8], text: [u8]) -> Bool {
  if text.size > columns.size {
    return picture.overflow is :cut and columns == text[..columns.size]
  }

  spaces = repeated_byte(' ', columns.size - text.size)
  columns == if picture.align is :left { text + spaces } else { spaces + text }
}

internal spec fn shows_digits(columns: [u8], digits: [u8]) -> Bool {
  columns == repeated_byte('0', columns.size - digits.size) + digits
}

internal spec fn shows_number(
  picture: NumberPicture,
  columns: [u8],
  units: Int,
  number: Number,
) -> Bool {
  number_in(columns, picture.sign) == some(units)
    and number.places <= picture.places
    and units == number.units * Int(10).power(picture.places - number.places)
}

fn encode_text(text: [u8], width: Size, picture: TextPicture) -> List<u8> {
  claim succeeds == (is_printable(text) and (text.size <= width or picture.overflow is :cut))
  claim if succeeds {
    result.size == width and is_printable(result) and shows_text(picture, result, text)
  }

  // A line break would end the line early, and any other character outside this range would move
  // the later columns or be misread by a system that takes one byte for each.
  if text.find_where(byte => not ' ' <= byte <= '~') is some(at) { fail Reason.unprintable(at) }

  if text.size > width {
    if picture.overflow is :refuse { fail Reason.too_long(text.size, width) }
    return copy text[..width]
  }

  match picture.align {
    :left => {
      var padded = copy text
      padded.grow_to(width, ' ')
      padded
    }
    :right => numbers.pad_left(text, width - text.size, ' ')
  }
}

fn encode_digits(text: [u8], width: Size) -> List<u8> {
  if text.is_empty() or not text.all(byte => byte.is_digit()) { fail Reason.not_digits }
  if text.size > width { fail Reason.too_long(text.size, width) }
  numbers.pad_left(text, width - text.size, '0')
}

fn encode_number(number: Number, width: Size, picture: NumberPicture) -> Cell {
  units = number.units_at(picture.places) else fail Reason.too_many_places(picture.places)
  bytes = picture.encode(units, width)

  // With each amount an Int, no total of them can overflow an i128.
  Cell { bytes, units: Int.of(units) else fail Reason.beyond_int }
}

internal fn NumberPicture.encode(self, units: i128, width: Size) -> List<u8> {
  numbers.encode(units, width, @sign, @padding)
}

fn date_digits(date: time.Date, picture: DatePicture) -> Text {
  // Outside its century, a two-digit year would be read as another year.
  if not picture.order.has_century and not 0 <= date.year - picture.first_year < 100 {
    fail Reason.outside_century(picture.first_year)
  }

  year = if picture.order.has_century {
    date.year.zero_pad(4)
  } else {
    (date.year % 100).zero_pad(2)
  }

  month = date.month.zero_pad(2)
  day = date.day.zero_pad(2)
  match picture.order {
    :yyyymmdd | :yymmdd => "{year}{month}{day}"
    :ddmmyyyy | :ddmmyy => "{day}{month}{year}"
    :mmddyyyy | :mmddyy => "{month}{day}{year}"
    :yyyyddd | :yyddd => "{year}{date.day_of_year().zero_pad(3)}"
  }
}
