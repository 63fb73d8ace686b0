// How long a motor may be out of reach and still keep its clock.

pub type DropoutTime { pub readonly duration: Duration }
  claim @duration >= 0s

// This isn't a case of SetupError, since a program that matches on all of those would no longer
// compile.
pub type DropoutError = | negative_dropout_time

pub DropoutError is Shown {
  fn text(self) -> Text { "a dropout time can't be negative" }
}

pub fn DropoutTime.new(duration: Duration) -> DropoutTime fails DropoutError {
  claim succeeds == (duration >= 0s)
  claim if succeeds { result.duration == duration }

  if duration < 0s { fail :negative_dropout_time }
  DropoutTime { duration }
}
