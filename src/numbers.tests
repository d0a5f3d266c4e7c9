fn in_four(number: i128, sign: Sign, padding: Padding) -> Text {
  encode(number, 4, NumberPicture { places: 0, sign, padding }).utf8_lossy()
}

test in_four {
  12, :unsigned, :zeros             => "0012"
  9999, :unsigned, :zeros           => "9999"
  0, :unsigned, :spaces             => "   0"
  9999, :minus, :zeros              => "9999"
  -12, :minus, :zeros               => "-012"
  -12, :minus, :spaces              => " -12"
  0, :leading, :zeros               => "+000"
  -12, :leading, :zeros             => "-012"
  12, :leading, :spaces             => " +12"
  12, :trailing, :zeros             => "012+"
  -12, :trailing, :spaces           => " 12-"
  12, :trailing_minus, :zeros       => "012 "
  -999, :trailing_minus, :zeros     => "999-"
  12, :overpunch, :zeros            => "001B"
  -12, :overpunch, :zeros           => "001K"
  0, :overpunch, :zeros             => `000{`
  -10, :overpunch, :spaces          => `  1}`
  -9999, :overpunch, :zeros         => "999R"
  12, :leading_overpunch, :zeros    => `{012`
  -1234, :leading_overpunch, :zeros => "J234"
}

test "a number that's too long is refused, and its sign counts" {
  padding = each(Padding.all)
  expect in_four(10_000, :unsigned, padding) fails :too_long(5, 4)
  expect in_four(-10_000, :overpunch, padding) fails :too_long(5, 4)
  expect in_four(-1000, :minus, padding) fails :too_long(5, 4)
  expect in_four(1000, each(Sign.leading, :trailing, :trailing_minus), padding) fails :too_long(
    5,
    4,
  )
}

test "a negative number needs a sign" { expect in_four(-1, :unsigned, :zeros) fails :negative }

test "the most negative number is written in full" {
  written = encode(i128.min_value(), 41, NumberPicture { places: 0, sign: :minus, padding: :zeros })
  expect written.utf8_lossy() == "-0170141183460469231731687303715884105728"
}

type Decimals = Int where 1 <= it <= 18

test "a mark goes between the digits of the whole part and the fraction" (
  units: Int,
  places: Decimals,
  width: u8,
) {
  (mark, character) = each((DecimalMark.point, "."), (:comma, ","))
  one = Int(10).pow(places)
  fraction = (units % one).abs().zero_pad(places)
  plain = "{if units < 0 { "-" } else { "" }}{(units / one).abs()}{character}{fraction}"
  picture = NumberPicture { places, sign: :minus, padding: :spaces, mark }
  if plain.size > width {
    expect encode(units, width, picture) fails :too_long(plain.size, width)
  } else {
    expect encode(units, width, picture).utf8_lossy() == plain.pad_start(width)
  }
}
