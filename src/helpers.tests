// What the tests of several modules share.
import ./entries { Mistake }

// Returns the line and the message of the mistake that's found, or else "accepted".
pub fn refusal<T: Owned>(reading: fn() -> T fails Mistake) -> Text {
  _ = reading() catch mistake { return "{mistake.line}: {mistake.message}" }
  "accepted"
}
