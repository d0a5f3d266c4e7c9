// Why a value can't be written.
pub type Reason =
  | too_long(Int, Int)  // The columns that it needs, and the columns that the field has.
  | negative

// These messages never quote the value, which may be an account number or somebody's pay.
pub Reason is Shown {
  fn text(self) -> Text {
    match self {
      :too_long(needed, width) => "needs {needed} columns, and has {width}"
      :negative => "is negative, and the field has no sign"
    }
  }
}
