// Why a call was refused.
pub type Problem = bad_random_number(number: Int, limit: Int)

pub Problem is Shown {
  fn text(self) -> Text {
    match self {
      :bad_random_number(number, limit) =>
        "a random number had to be at least 0 and below {limit}, but was {number}"
    }
  }
}
