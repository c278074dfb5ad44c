// Tries the alternatives that an expression offers. There can be exponentially many, so they're
// never listed: one pass over the expression finds a good one, or shows that there's none.
import ./expression { Expression, License }

pub type Attempt = possible(taken: List<License>) | impossible(obstacles: List<License>)

// What an expression means: whether someone who follows these licenses may use the component.
pub spec fn satisfies(followed: [License], offer: Expression) -> Bool {
  match offer {
    :license(license) => followed.has(license)
    :all_of(parts) => every part in parts { satisfies(followed, part) }
    :one_of(parts) => any part in parts { satisfies(followed, part) }
  }
}

// Following all of these licenses is enough.
pub spec fn suffice(licenses: [License], offer: Expression) -> Bool {
  every followed: List<License> {
    if (every license in licenses { followed.has(license) }) { satisfies(followed, offer) }
  }
}

// Every alternative has at least one of these licenses.
pub spec fn are_unavoidable(licenses: [License], offer: Expression) -> Bool {
  every followed: List<License> {
    if satisfies(followed, offer) {
      any license in licenses { followed.has(license) }
    }
  }
}

// None of these licenses comes from outside the expression.
pub spec fn are_mentioned(licenses: [License], offer: Expression) -> Bool {
  every license in licenses { offer.mentions(license) }
}

// Looks for the first alternative that has no barred license.
pub fn avoid(offer: Expression, is_barred: pure fn(Str) -> Bool) -> Attempt {
  claim if result is :possible(taken) {
    suffice(taken, offer) and every license in taken { not is_barred(license) }
  }

  claim if result is :impossible(obstacles) {
    are_unavoidable(obstacles, offer) and every license in obstacles { is_barred(license) }
  }

  claim match result {
    :possible(licenses) | :impossible(licenses) => are_mentioned(licenses, offer)
  }

  var obstacles = List<License>()
  match offer {
    :license(license) => if is_barred(license) {
      :impossible([license])
    } else {
      :possible([license])
    }
    :one_of(parts) => {
      for at, part in parts {
        invariant every license in obstacles { is_barred(license) }
        invariant are_mentioned(obstacles, offer)
        invariant every tried in parts[..at] { are_unavoidable(obstacles, tried) }

        match avoid(part, is_barred) {
          :possible(taken) => return :possible(taken)
          :impossible(more) => obstacles.append(more)
        }
      }

      :impossible(obstacles)
    }
    :all_of(parts) => {
      var taken = List<License>(), is_possible = true
      for at, part in parts {
        invariant every license in obstacles { is_barred(license) }
        invariant every license in taken { not is_barred(license) }
        invariant are_mentioned(obstacles, offer) and are_mentioned(taken, offer)
        invariant if is_possible {
          every tried in parts[..at] { suffice(taken, tried) }
        } else {
          are_unavoidable(obstacles, offer)
        }

        match avoid(part, is_barred) {
          :possible(more) => taken.append(more)
          :impossible(more) => {
            is_possible = false
            obstacles.append(more)
          }
        }
      }

      if is_possible { :possible(taken) } else { :impossible(obstacles) }
    }
  }
}

// Licenses that are enough for an expression include one of any that are unavoidable.
pub proof fn must_overlap(obstacles: [License], offer: Expression) {
  require are_unavoidable(obstacles, offer)
  claim every taken: List<License> {
    if suffice(taken, offer) {
      any license in obstacles { taken.has(license) }
    }
  }
}
