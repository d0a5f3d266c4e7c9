// What the receiving system sees in a field's columns. Only claims use this, and it shares no code
// with the writer.
import ./numbers { Sign }
import ./pictures { NumberPicture }

// Returns the number in some columns, without its decimal point, or none if they don't hold one
// that looks like this picture.
pub spec fn number_in(columns: [u8], picture: NumberPicture) -> Int? {
  signed_in(try without_mark(columns, picture), picture.sign)
}

// Takes out the picture's mark, if it has one. That has to come after a digit, and before just the
// decimal places and any trailing sign.
pub spec fn without_mark(columns: [u8], picture: NumberPicture) -> [u8]? {
  if picture.mark is :implied { return columns }
  at = digits_end(columns, picture.sign) - picture.places - 1
  mark: u8 = if picture.mark is :point { '.' } else { ',' }
  if at < 1 or columns[at] != mark or not is_digit_or_punch(columns[at - 1]) { return none }
  columns[..at] + columns[at + 1..]
}

// `write` is proved to give columns that `number_in` reads, for every number that it writes. So
// each has one mark and no other point or comma, with a digit before it and just its places after
// it.
pub proof fn has_one_mark(columns: [u8], picture: NumberPicture) {
  require picture.mark is not :implied, number_in(columns, picture) is not none

  spec end = columns.size - Int(picture.sign is :trailing | :trailing_minus)
  spec mark_at = end - picture.places - 1

  claim mark_at >= 1
  claim every at, byte in columns {
    (byte == '.') == (at == mark_at and picture.mark is :point)
      and (byte == ',') == (at == mark_at and picture.mark is :comma)
  }

  claim every at in mark_at - 1..end { at == mark_at or is_digit_or_punch(columns[at]) }
}

pub spec fn digits_end(columns: [u8], sign: Sign) -> Int {
  if sign is :trailing | :trailing_minus { columns.size - 1 } else { columns.size }
}

pub spec fn is_digit_or_punch(byte: u8) -> Bool {
  '0' <= byte <= '9' or punched_digit(byte) is not none
}

// Returns the number in some columns, or none if they don't hold one with this kind of sign.
pub spec fn signed_in(columns: [u8], sign: Sign) -> Int? {
  body = without_leading_spaces(columns)
  first = try body.first()
  last = try body.last()
  after_first = body[1..]
  before_last = body[..body.size - 1]
  match sign {
    :unsigned => with_sign(body, false)
    :minus => if first == '-' { with_sign(after_first, true) } else { with_sign(body, false) }
    :leading => if first is '+' | '-' { with_sign(after_first, first == '-') } else { none }
    :trailing => if last is '+' | '-' { with_sign(before_last, last == '-') } else { none }
    :trailing_minus => if last is ' ' | '-' { with_sign(before_last, last == '-') } else { none }
    :overpunch => with_sign(before_last + [try punched_digit(last)], is_negative_punch(last))
    :leading_overpunch =>
      with_sign([try punched_digit(first)] + after_first, is_negative_punch(first))
  }
}

pub spec fn without_leading_spaces(columns: [u8]) -> [u8] {
  if columns.size > 0 and columns[0] == ' ' {
    without_leading_spaces(columns[1..])
  } else {
    columns
  }
}

pub spec fn with_sign(digits: [u8], is_negative: Bool) -> Int? {
  if not are_digits(digits) { return none }
  if is_negative { -value_of_digits(digits, 10) } else { value_of_digits(digits, 10) }
}

pub spec fn are_digits(bytes: [u8]) -> Bool {
  bytes.size > 0 and every byte in bytes { '0' <= byte <= '9' }
}

pub spec fn spells(digits: [u8], n: Int) -> Bool {
  are_digits(digits) and value_of_digits(digits, 10) == n
}

pub spec fn punched_digit(punch: u8) -> u8? {
  match punch {
    '{' | '}' => '0'
    'A'..='I' => punch - 'A' + '1'
    'J'..='R' => punch - 'J' + '1'
    else => none
  }
}

pub spec fn is_negative_punch(punch: u8) -> Bool { punch is '}' | 'J'..='R' }

// Whether the bytes take one column each, and none of them ends a line.
pub spec fn is_printable(bytes: [u8]) -> Bool {
  every byte in bytes { ' ' <= byte <= '~' }
}
