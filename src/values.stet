// The values that a caller supplies.
import decimal { Places }
import time

pub type Value = text(Text) | number(Number) | date(time.Date)

// An exact number, which is `units` divided by 10 to the power `places`. It has no zeros at the
// end of its fraction, so 1.50 and 1.5 are the same grouping key.
pub type Number { pub readonly units: Int, pub readonly places: Places }

pub Number is Equal

pub Number is Shown {
  fn text(self) -> Text { decimal.text(@units, @places) }
}

pub fn Number.new(units: Int, places: Places) -> Number {
  claim result.places <= places and result.units * Int(10).power(places - result.places) == units

  var number = Number { units, places }
  while number.places > 0 and number.units % 10 == 0 {
    number.units /= 10
    number.places -= 1
  }

  number
}

// Returns the number as it's written with an implied point before its last `places` digits, or none
// if that would lose a digit.
internal fn Number.units_at(self, places: Places) -> i128? {
  claim (result is none) == (@places > places)
  claim if result is some(units) { units == @units * Int(10).power(places - @places) }

  if @places > places { return none }
  i128(@units) * Int(10).pow(places - @places)
}
