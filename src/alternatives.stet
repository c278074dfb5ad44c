// Tries the alternatives that an expression offers. There can be exponentially many, so they're
// never listed: one pass over the expression finds a good one, or shows that there's none.
import ./expression { Expression, License, is_same_license }

pub type Attempt = possible(taken: List<License>) | impossible(obstacles: List<License>)

// Looks for an alternative that has no barred license. Each OR takes the earliest preferred license
// that it offers by itself, or else the first alternative that's written.
pub fn avoid(
  offer: Expression,
  is_barred: pure fn(Str) -> Bool,
  preferred: [License] = [],
) -> Attempt {
  claim is_outcome(result, offer, is_barred, preferred)

  match offer {
    :license(license) => if is_barred(license) {
      :impossible([license])
    } else {
      :possible([license])
    }
    :one_of(parts) => take_best(parts, is_barred, preferred)
    :all_of(parts) => take_all(parts, is_barred, preferred)
  }
}

// An OR is possible if any of its parts is.
fn take_best(
  parts: List<Expression>,
  is_barred: pure fn(Str) -> Bool,
  preferred: [License],
) -> Attempt {
  spec offer = Expression.one_of(parts)
  claim is_outcome(result, offer, is_barred, preferred)

  var best: List<License>? = none, obstacles = List<License>()
  for at, part in parts {
    invariant every license in obstacles { is_barred(license) }
    invariant are_mentioned(obstacles, offer)
    invariant if best is some(taken) {
      suffice(taken, offer)
        and are_mentioned(taken, offer)
        and is_alternative(taken, offer)
        and every license in taken { not is_barred(license) }
    } else {
      every tried in parts[..at] { are_unavoidable(obstacles, tried) }
    }

    // No part so far offers a better license by itself.
    invariant if best is some(taken) {
      every usable: List<License> {
        if (every license in usable { not is_barred(license) }) {
          (any tried in parts { heeds(taken, tried, usable, preferred) })
            and every tried in parts[..at] { heeds_at_top(taken, tried, usable, preferred) }
        }
      }
    } else {
      every tried in parts[..at] {
        every license: License {
          if offers_alone(tried, license) { is_barred(license) }
        }
      }
    }

    match avoid(part, is_barred, preferred) {
      :possible(taken) => {
        place = rank(taken, preferred)
        if place == 0 { return :possible(taken) }  // With no preferences, that's the first one.
        if best is not some(leader) or place < rank(leader, preferred) { best = taken }
      }
      :impossible(more) => obstacles.append(more)
    }
  }

  if take best is some(taken) { :possible(taken) } else { :impossible(obstacles) }
}

// An AND is possible if all of its parts are. Each is tried, so that every obstacle is found.
fn take_all(
  parts: List<Expression>,
  is_barred: pure fn(Str) -> Bool,
  preferred: [License],
) -> Attempt {
  spec offer = Expression.all_of(parts)
  claim is_outcome(result, offer, is_barred, preferred)

  var taken = List<License>(), obstacles = List<License>(), is_possible = true
  spec var pieces = List<List<License>>()  // What was taken from each part.
  for at, part in parts {
    invariant every license in obstacles { is_barred(license) }
    invariant every license in taken { not is_barred(license) }
    invariant every piece in pieces { piece.size <= Size.max_items() }
    invariant are_mentioned(obstacles, offer) and are_mentioned(taken, offer)
    invariant if is_possible {
      pieces.size == at
        and taken == pieces.flat_map(piece => piece)
        and (every done, tried in parts[..at] { is_alternative(pieces[done], tried) })
        and (every done, tried in parts[..at] {
          heeds_unbarred(pieces[done], tried, is_barred, preferred)
        })
        and every tried in parts[..at] { suffice(taken, tried) }
    } else {
      are_unavoidable(obstacles, offer)
    }

    match avoid(part, is_barred, preferred) {
      :possible(more) => {
        spec pieces.push(more)
        taken.append(more)
      }
      :impossible(more) => {
        is_possible = false
        obstacles.append(more)
      }
    }
  }

  if is_possible { :possible(taken) } else { :impossible(obstacles) }
}

// The lower, the better. Anything but a preferred license by itself ties for last. That includes
// whatever comes from an AND, which has a license for each of its parts, even if they're the same.
fn rank(taken: [License], preferred: [License]) -> Size {
  [only] = taken else return preferred.size
  preferred.find_where(each => each.equals_no_case_ascii(only)) else preferred.size
}

// ## What an attempt promises

spec fn is_outcome(
  attempt: Attempt,
  offer: Expression,
  is_barred: pure fn(Str) -> Bool,
  preferred: [License],
) -> Bool {
  match attempt {
    :possible(taken) => suffice(taken, offer)
      and is_alternative(taken, offer)
      and are_mentioned(taken, offer)
      and heeds_unbarred(taken, offer, is_barred, preferred)
      and every license in taken { not is_barred(license) }
    :impossible(obstacles) => are_unavoidable(obstacles, offer)
      and are_mentioned(obstacles, offer)
      and (every license in obstacles { is_barred(license) })
      and every license: License {
        if offers_alone(offer, license) { is_barred(license) }
      }
  }
}

// No OR passes over a preferred license that isn't barred, except for an earlier one. `heeds` is
// given lists of such licenses, since the prover can't carry a recursive rule from one closure to
// another, and the code and the claims of verdicts.stet each have their own.
pub spec fn heeds_unbarred(
  taken: [License],
  offer: Expression,
  is_barred: pure fn(Str) -> Bool,
  preferred: [License],
) -> Bool {
  every usable: List<License> {
    if (every license in usable { not is_barred(license) }) {
      heeds(taken, offer, usable, preferred)
    }
  }
}

// What an expression means: whether someone who follows these licenses may use the component.
pub spec fn satisfies(followed: [License], offer: Expression) -> Bool {
  match offer {
    :license(license) => followed.has(license)
    :all_of(parts) => every part in parts { satisfies(followed, part) }
    :one_of(parts) => any part in parts { satisfies(followed, part) }
  }
}

// Following all of these licenses is enough.
pub spec fn suffice(licenses: [License], offer: Expression) -> Bool {
  every followed: List<License> {
    if (every license in licenses { followed.has(license) }) { satisfies(followed, offer) }
  }
}

// Every alternative has at least one of these licenses.
pub spec fn are_unavoidable(licenses: [License], offer: Expression) -> Bool {
  every followed: List<License> {
    if satisfies(followed, offer) {
      any license in licenses { followed.has(license) }
    }
  }
}

// None of these licenses comes from outside the expression.
pub spec fn are_mentioned(licenses: [License], offer: Expression) -> Bool {
  every license in licenses { offer.mentions(license) }
}

// These are the licenses of one alternative, with none added or left out: they come from one part
// of each OR, and from every part of each AND.
pub spec fn is_alternative(taken: [License], offer: Expression) -> Bool {
  match offer {
    :license(license) => taken is [only] and only == license
    :all_of(parts) => any pieces: List<List<License>> {
      pieces.size == parts.size
        and taken == pieces.flat_map(piece => piece)
        and every at, part in parts { is_alternative(pieces[at], part) }
    }
    :one_of(parts) => any part in parts { is_alternative(taken, part) }
  }
}

// An OR offers this license by itself, however its run of ORs is parenthesized.
spec fn offers_alone(offer: Expression, wanted: Str) -> Bool {
  match offer {
    :license(license) => license == wanted
    :all_of(_) => false
    :one_of(parts) => any part in parts { offers_alone(part, wanted) }
  }
}

// If a preferred license is offered by itself and is usable, then it's all that is taken, or else
// one that's preferred earlier is.
spec fn heeds_at_top(
  taken: [License],
  offer: Expression,
  usable: [License],
  preferred: [License],
) -> Bool {
  every license in usable {
    every place, wanted in preferred {
      if offers_alone(offer, license) and is_same_license(wanted, license) {
        taken is [only] and any earlier in 0..=place { is_same_license(preferred[earlier], only) }
      }
    }
  }
}

// The preferences are heeded at each OR that the alternative goes through, however deep.
pub spec fn heeds(
  taken: [License],
  offer: Expression,
  usable: [License],
  preferred: [License],
) -> Bool {
  heeds_at_top(taken, offer, usable, preferred) and match offer {
    :license(license) => taken is [only] and only == license
    :all_of(parts) => any pieces: List<List<License>> {
      pieces.size == parts.size
        and taken == pieces.flat_map(piece => piece)
        and every at, part in parts { heeds(pieces[at], part, usable, preferred) }
    }
    :one_of(parts) => any part in parts { heeds(taken, part, usable, preferred) }
  }
}

// Licenses that are enough for an expression include one of any that are unavoidable.
pub proof fn must_overlap(obstacles: [License], offer: Expression) {
  require are_unavoidable(obstacles, offer)
  claim every taken: List<License> {
    if suffice(taken, offer) {
      any license in obstacles { taken.has(license) }
    }
  }
}
