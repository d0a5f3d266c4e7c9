import ./values { Number }

// Why a value can't be written.
pub type Reason =
  | too_long(Int, Int)  // The columns that it needs, and the columns that the field has.
  | negative
  | too_many_places(Int)  // The decimal places that the field has.
  | beyond_int            // Only a field of 19 digits or more has room for such a number.
  | unprintable(Int)      // The position of the first such character, from 0.
  | not_digits
  | outside_century(Int)  // The first of the hundred years that two digits stand for.
  | wrong_kind(Kind)      // What the field takes.
  | missing
  | unexpected  // No field or key takes a value of this name from there.
  | repeated
  | unknown_layout
  | over_limit(Number)

pub type Kind = text | number | date

// These messages never quote the value, which may be an account number or somebody's pay.
pub Reason is Shown {
  fn text(self) -> Text {
    match self {
      :too_long(needed, width) => "needs {needed} columns, and has {width}"
      :negative => "is negative, and the field has no sign"
      :too_many_places(places) =>
        "has more than {places.with_noun("decimal place", "decimal places")}"
      :beyond_int => "is too large for an Int, once it has the field's decimal places"
      :unprintable(at) => "has a character that isn't printable ASCII, at index {at}"
      :not_digits => "must be one or more digits"
      :outside_century(first) => "has a two-digit year, which must be in the century from {first}"
      :wrong_kind(:text) => "must be text"
      :wrong_kind(:number) => "must be a number"
      :wrong_kind(:date) => "must be a date"
      :missing => "has no value"
      :unexpected => "isn't a value that can be given here"
      :repeated => "was given more than once"
      :unknown_layout => "isn't the name of a detail layout"
      :over_limit(most) => "is beyond its limit of {most}"
    }
  }
}
