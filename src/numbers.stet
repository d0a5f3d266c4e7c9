// Writes a number into a fixed count of columns.
import ./reason { Reason }

// How a field shows its sign. The examples are 12 and -12 in four columns.
pub type Sign =
  | unsigned           // 0012, and a negative number is refused
  | minus              // 0012 and -012
  | leading            // +012 and -012
  | trailing           // 012+ and 012-
  | trailing_minus     // "012 " and 012-
  | overpunch          // 001B and 001K, as in COBOL's zoned decimals
  | leading_overpunch  // {012 and }012

// What fills the columns to the left of the digits. A leading sign goes before zeros, and after
// spaces.
pub table Padding | byte: u8 {
  zeros           | '0'
  spaces          | ' '
}

// An i128 holds every number of this many digits.
const i128_digits = 38

// What an overpunched digit from 0 to 9 becomes.
const positive_punches = `{ABCDEFGHI`
const negative_punches = `}JKLMNOPQR`

// The columns that the sign takes for itself.
internal table sign_width(sign: Sign, is_negative: Bool) -> Size {
  :unsigned or :overpunch or :leading_overpunch | _     => 0
  :minus                                        | false => 0
  :minus                                        | true  => 1
  :leading or :trailing or :trailing_minus      | _     => 1
}

// Returns `number` in exactly `width` columns.
internal fn encode(number: i128, width: Size, sign: Sign, padding: Padding) -> List<u8> {
  is_negative = number < 0
  if is_negative and sign is :unsigned { fail Reason.negative }

  printed = number.text()
  digits = printed.bytes[Int(is_negative)..]
  needed = digits.size + sign_width(sign, is_negative)
  if needed > width { fail Reason.too_long(needed, width) }

  match padding {
    :zeros => with_sign(pad_left(digits, width - needed, '0'), sign, is_negative)
    :spaces => pad_left(with_sign(copy digits, sign, is_negative), width - needed, ' ')
  }
}

// Returns the largest magnitude that `width` columns hold, for a number of the given sign. It stops
// at 38 digits, which no count or total can reach.
internal fn capacity(width: Size, sign: Sign, is_negative: Bool) -> i128 {
  digits = min(width - sign_width(sign, is_negative), i128_digits)
  var nines: i128 = 0
  for _ in 0..digits { nines = nines * 10 + 9 }
  nines
}

internal fn pad_left(bytes: [u8], count: Size, fill: u8) -> List<u8> {
  var padded = List.filled(count, fill)
  padded.extend(bytes)
  padded
}

fn with_sign(take digits: List<u8>, sign: Sign, is_negative: Bool) -> List<u8> {
  last = digits.size - 1
  match sign {
    :unsigned => {}
    :minus => if is_negative { digits.insert(0, '-') }
    :leading => digits.insert(0, if is_negative { '-' } else { '+' })
    :trailing => digits.push(if is_negative { '-' } else { '+' })
    :trailing_minus => digits.push(if is_negative { '-' } else { ' ' })
    :overpunch => digits[last] = punch(digits[last], is_negative)
    :leading_overpunch => digits[0] = punch(digits[0], is_negative)
  }

  digits
}

fn punch(digit: u8, is_negative: Bool) -> u8 {
  if is_negative { negative_punches[digit - '0'] } else { positive_punches[digit - '0'] }
}
