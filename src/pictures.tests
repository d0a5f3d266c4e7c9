fn shown(picture: Picture, value: Value, width: Size) -> Text {
  picture.encode(value, width).bytes.utf8_lossy()
}

fn text_in_four(text: Str, align: Align, overflow: Overflow) -> Text {
  shown(:text(TextPicture { align, overflow }), :text(text), 4)
}

test text_in_four {
  "", :left, :refuse      => "    "
  "Al", :left, :refuse    => "Al  "
  "Al", :right, :cut      => "  Al"
  "Anne", :right, :refuse => "Anne"
  "Annette", :left, :cut  => "Anne"
  "Annette", :right, :cut => "Anne"
}

test "text isn't cut unless the picture allows it" {
  expect text_in_four(each("Annie", "Anne "), each(Align.all), :refuse) fails :too_long(5, 4)
}

test "only printable ASCII is written" {
  text = each("a\nb", "a\r", "a\tb", "a\u{7f}", "aé", "aé and more")
  expect text_in_four(text, :left, each(Overflow.all)) fails :unprintable(1)
}

test "a string of digits is padded with zeros, and never cut" {
  expect shown(:digits, :text("042"), 5) == "00042"
  expect shown(:digits, :text("123456"), 5) fails :too_long(6, 5)
  expect shown(:digits, :text(each("", "4 2", "-42")), 5) fails :not_digits
}

fn with_places(places: Places) -> Picture {
  :number(NumberPicture { places, sign: :minus, padding: :zeros })
}

fn in_cents(units: Int, places: Places) -> Text {
  shown(with_places(2), :number(Number(units, places)), 6)
}

test in_cents {
  12, 0      => "001200"
  125, 1     => "001250"
  -5, 2      => "-00005"
  12_5000, 4 => "001250"
  0, 18      => "000000"
}

test "a number is never rounded" {
  expect in_cents(12_505, 3) fails :too_many_places(2)
  expect in_cents(10_000, 0) fails :too_long(7, 6)
}

test "a number that scaling takes beyond an Int is refused" {
  largest = Value.number(Number(Int.max_value(), 0))
  expect shown(with_places(0), largest, 20) == "09223372036854775807"
  expect shown(with_places(18), largest, 20) fails :too_long(37, 20)
  expect shown(with_places(18), largest, 40) fails :beyond_int
}

fn dated(year: Int, order: DateOrder) -> Text {
  date = time.Date.of(year, 2, 3) else panic("that's a date")
  shown(:date(DatePicture { order, first_year: 1950 }), :date(date), order.width)
}

test dated {
  2027, :yyyymmdd => "20270203"
  2027, :ddmmyyyy => "03022027"
  2027, :mmddyyyy => "02032027"
  999, :yyyyddd   => "0999034"
  2049, :yymmdd   => "490203"
  1950, :ddmmyy   => "030250"
  2007, :mmddyy   => "020307"
  2000, :yyddd    => "00034"
}

test "a two-digit year has to be in its century" {
  expect dated(each(1949, 2050), :yymmdd) fails :outside_century(1950)
}

test "a value has to be of its field's kind" {
  expect shown(with_places(0), :text("1"), 4) fails :wrong_kind(:number)
  expect shown(:digits, :number(Number(1, 0)), 4) fails :wrong_kind(:text)
  date = Picture.date(DatePicture { order: :yymmdd, first_year: 2000 })
  expect shown(date, :text("270203"), 6) fails :wrong_kind(:date)
}

test "a picture can show whatever it writes" (picture: Picture, value: Value, width: u8) {
  cell = picture.encode(value, width) catch _ { return }
  expect picture.can_show(cell.bytes.utf8_lossy())
}

test "a number's picture can show each number that it writes" (units: Int) {
  mark = each(DecimalMark.all)
  picture = NumberPicture { places: 2, sign: each(Sign.all), padding: each(Padding.all), mark }
  written = picture.encode(units, if mark is :implied { 20 } else { 21 }) catch :negative { return }
  expect Picture.number(picture).can_show(written.utf8_lossy())
}

test "a number's picture can show nothing but what it writes" {
  picture = NumberPicture { places: 0, sign: each(Sign.all), padding: each(Padding.all) }
  var written = Set<List<u8>>()
  for units in -99..100 {
    written.add(picture.encode(units, 2) catch _ { continue })
  }

  characters = ` +-01{A}J.`.char_list()
  for text in characters.flat_map(first => characters.map(last => "{first}{last}")) {
    expect Picture.number(picture).can_show(text) == written.has(text.bytes)
  }
}

test "a date's picture can show just the days of its calendar" {
  order = each(DateOrder.all)
  (first_year, year) = each((1900, 1900), (1950, 2000), (1950, 1999), (2001, 2100), (2000, 2028))
  picture = Picture.date(DatePicture { order, first_year })
  with_year = order.name.replace("yyyy", "{year}").replace("yy", (year % 100).zero_pad(2))
  if with_year.contains("ddd") {
    last = if time.Date.of(year, 2, 29) is none { 365 } else { 366 }
    for day in 0..400 {
      expect picture.can_show(with_year.replace("ddd", day.zero_pad(3))) == (1 <= day <= last)
    }

    return
  }

  for month in 0..14 {
    for day in 0..33 {
      text = with_year.replace("mm", month.zero_pad(2)).replace("dd", day.zero_pad(2))
      expect picture.can_show(text) == (time.Date.of(year, month, day) is not none)
    }
  }
}
