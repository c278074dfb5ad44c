// What the tests of several modules share.
import ./entries { Mistake }
import ./policy { Policy }

// Returns the line and the message of the mistake that's found, or else "accepted".
pub fn refusal<T: Owned>(reading: fn() -> T fails Mistake) -> Text {
  _ = reading() catch mistake { return "{mistake.line}: {mistake.message}" }
  "accepted"
}

// Open conflicts with every obligation, Strong with none, and the rest aren't assessed as
// candidates.
const sample_table = """
  obligation strong
    means: share the whole work
    passes: copied, linked
  obligation weak
    means: share what was copied
    passes: copied
  obligation relink
    means: let users swap the library
    passes: linked
  obligation fee
    means: pay for the tool
    passes: build-only
  license Open
    imposes: nothing
    conflicts: strong, weak, relink, fee
  license Strong
    imposes: strong
    conflicts: nothing
  license Strong WITH Linking
    imposes: weak
  license Weak
    imposes: weak
  license Relink
    imposes: relink
  license Paid
    imposes: fee
  """

pub fn sample_policy() -> Policy { policy.parse(sample_table) }
