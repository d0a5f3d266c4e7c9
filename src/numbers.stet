// Writes a number into a fixed count of columns.
import ./pictures { NumberPicture }
import ./reading { are_digits, is_printable, number_in, signed_in, spells, without_leading_spaces }
import ./reason { Reason }

// How a field shows its sign. The examples are 12 and -12 in four columns.
pub type Sign =
  | unsigned           // 0012, and a negative number is refused
  | minus              // 0012 and -012
  | leading            // +012 and -012
  | trailing           // 012+ and 012-
  | trailing_minus     // "012 " and 012-
  | overpunch          // 001B and 001K, as in COBOL's zoned decimals
  | leading_overpunch  // {012 and }012

// What fills the columns to the left of the digits. A leading sign goes before zeros, and after
// spaces.
pub table Padding | byte: u8 {
  zeros           | '0'
  spaces          | ' '
}

// What comes before a number's decimal places. The examples are 12.5 in six columns.
pub table DecimalMark | byte: u8? {
  implied             | none  // 001250
  point               | '.'   // 012.50
  comma               | ','   // 012,50
}

// An i128 holds every number of this many digits.
const i128_digits = 38

// What an overpunched digit from 0 to 9 becomes.
const positive_punches = `{ABCDEFGHI`
const negative_punches = `}JKLMNOPQR`

// The columns that the sign takes for itself.
internal table sign_width(sign: Sign, is_negative: Bool) -> Size {
  :unsigned or :overpunch or :leading_overpunch | _     => 0
  :minus                                        | false => 0
  :minus                                        | true  => 1
  :leading or :trailing or :trailing_minus      | _     => 1
}

internal fn mark_width(mark: DecimalMark) -> Size { Int(mark is not :implied) }

// A mark has all the decimal places after it, and a digit before it.
fn fewest_digits(picture: NumberPicture) -> Size {
  if picture.mark is :implied { 1 } else { picture.places + 1 }
}

// Returns the fewest columns that hold a number of this many digits.
internal fn columns_for(digits: Size, picture: NumberPicture, is_negative: Bool) -> Int {
  max(digits, fewest_digits(picture))
    + mark_width(picture.mark)
    + sign_width(picture.sign, is_negative)
}

// Returns `number` in exactly `width` columns.
internal fn encode(number: i128, width: Size, picture: NumberPicture) -> List<u8> {
  claim if succeeds { result.size == width and is_printable(result) }
  claim if succeeds { number_in(result, picture) == some(number) }

  // Nothing that fits is refused.
  claim succeeds == fits(number, width, picture)

  sign = picture.sign
  is_negative = number < 0
  if is_negative and sign is :unsigned { fail Reason.negative }

  printed = number.text()
  digits = printed.bytes[Int(is_negative)..]
  needed = columns_for(digits.size, picture, is_negative)
  spec magnitude = if is_negative { -number } else { number }
  proof decimal_digits(magnitude, digit_room(width, picture, is_negative))
  if needed > width { fail Reason.too_long(needed, width) }

  zeros = max(fewest_digits(picture) - digits.size, 0)
  unmarked = match picture.padding {
    :zeros => {
      proof zeros_add_nothing(width - needed + zeros, digits)
      with_sign(pad_left(digits, width - needed + zeros, '0'), sign, is_negative)
    }
    :spaces => {
      proof zeros_add_nothing(zeros, digits)
      signed = with_sign(pad_left(digits, zeros, '0'), sign, is_negative)
      proof spaces_are_skipped(width - needed, signed)
      pad_left(signed, width - needed, ' ')
    }
  }

  with_mark(unmarked, picture)
}

internal spec fn fits(number: Int, width: Int, picture: NumberPicture) -> Bool {
  room = digit_room(width, picture, number < 0)
  (number >= 0 or picture.sign is not :unsigned)
    and can_show_any(room, picture)
    and -pow10(room) < number < pow10(room)
}

// The columns that the sign and the mark leave for digits.
internal spec fn digit_room(width: Int, picture: NumberPicture, is_negative: Bool) -> Int {
  width - sign_width(picture.sign, is_negative) - Int(picture.mark is not :implied)
}

// Whether there's room for the digits that every number has.
spec fn can_show_any(room: Int, picture: NumberPicture) -> Bool {
  room > if picture.mark is :implied { 0 } else { picture.places }
}

internal spec fn largest_shown(width: Int, picture: NumberPicture, is_negative: Bool) -> Int {
  room = digit_room(width, picture, is_negative)
  if can_show_any(room, picture) { pow10(min(room, 38)) - 1 } else { 0 }
}

// Returns the largest magnitude that `width` columns hold, for a number of the given sign.
internal fn capacity(width: Size, picture: NumberPicture, is_negative: Bool) -> i128 {
  claim result == largest_shown(width, picture, is_negative)

  // Four columns hold 0.05, but nothing that needs a minus sign as well.
  if columns_for(1, picture, is_negative) > width { return 0 }
  largest_of(width - sign_width(picture.sign, is_negative) - mark_width(picture.mark))
}

// Returns the largest number of this many digits. It stops at 38, which no count or total can
// reach.
internal fn largest_of(digits: Int) -> i128 {
  claim result == pow10(min(digits, 38)) - 1

  var nines: i128 = 0
  for done in 0..min(digits, i128_digits) {
    invariant nines == pow10(done) - 1

    nines = nines * 10 + 9
  }

  nines
}

// Returns a part of a date in exactly `width` digits.
internal fn in_digits(n: Int, width: Size) -> Text {
  proved require 0 <= n < pow10(width), width >= 1

  claim result.size == width and spells(result.bytes, n)

  n.zero_pad(width)
}

internal fn pad_left(bytes: [u8], count: Size, fill: u8) -> List<u8> {
  claim result == repeated_byte(fill, count) + bytes

  var padded = List<u8>()
  padded.reserve(count + bytes.size)
  padded.grow_to(count, fill)
  padded.extend(bytes)
  padded
}

// Returns the digit that a column has, whether or not it's overpunched.
internal fn digit_in(column: u8) -> u8? {
  if column.is_digit() { return column }
  '0' + u8(try (positive_punches.find(column) else negative_punches.find(column)))
}

fn with_sign(take digits: List<u8>, sign: Sign, is_negative: Bool) -> List<u8> {
  proved require are_digits(digits), not (is_negative and sign is :unsigned)

  claim result.size == (old digits).size + sign_width(sign, is_negative) and is_printable(result)
  claim signed_in(result, sign) == reading.with_sign(old digits, is_negative)

  last = digits.size - 1
  match sign {
    :unsigned => {}
    :minus => if is_negative { digits.insert(0, '-') }
    :leading => digits.insert(0, if is_negative { '-' } else { '+' })
    :trailing => digits.push(if is_negative { '-' } else { '+' })
    :trailing_minus => digits.push(if is_negative { '-' } else { ' ' })
    :overpunch => digits[last] = punch(digits[last], is_negative)
    :leading_overpunch => digits[0] = punch(digits[0], is_negative)
  }

  digits
}

// The sign is already there, so an overpunch can't land on the mark.
fn with_mark(take signed: List<u8>, picture: NumberPicture) -> List<u8> {
  if picture.mark.byte is some(mark) {
    after = picture.places + Int(picture.sign is :trailing | :trailing_minus)
    signed.insert(signed.size - after, mark)
  }

  signed
}

fn punch(digit: u8, is_negative: Bool) -> u8 {
  proved require '0' <= digit <= '9'

  claim reading.punched_digit(result) == some(digit)
    and reading.is_negative_punch(result) == is_negative

  if is_negative { negative_punches[digit - '0'] } else { positive_punches[digit - '0'] }
}

proof fn decimal_digits(n: Int, room: Int) {
  require n >= 0
  decreases n

  claim are_digits(decimal(n)) and value_of_digits(decimal(n), 10) == n
  claim (decimal(n).size <= room) == (room >= 1 and n < pow10(room))

  if n >= 10 { decimal_digits(n / 10, room - 1) }
}

internal proof fn zeros_add_nothing(count: Int, digits: [u8]) {
  require count >= 0
  decreases digits.size + count

  claim value_of_digits(repeated_byte('0', count) + digits, 10) == value_of_digits(digits, 10)

  if digits.size > 0 {
    zeros_add_nothing(count, digits[..digits.size - 1])
  } else if count > 0 {
    zeros_add_nothing(count - 1, digits)
  }
}

internal proof fn spaces_are_skipped(count: Int, bytes: [u8]) {
  require count >= 0
  decreases count

  claim without_leading_spaces(repeated_byte(' ', count) + bytes) == without_leading_spaces(bytes)

  if count > 0 { spaces_are_skipped(count - 1, bytes) }
}
