// Tries the alternatives that an expression offers. There can be exponentially many, so they're
// never listed: one pass over the expression finds a good one, or shows that there's none.
import ./expression { Expression, License, is_same_license }

pub type Attempt = possible(taken: List<License>) | impossible(obstacles: List<License>)

// Looks for an alternative that has no barred license. Each OR takes the earliest preferred license
// that it offers by itself, or else the first alternative that's written.
pub fn avoid(
  offer: Expression,
  is_barred: pure fn(Str) -> Bool,
  preferred: [License] = [],
) -> Attempt {
  claim is_outcome(result, offer, is_barred, preferred)

  match offer {
    :license(license) => if is_barred(license) {
      :impossible([license])
    } else {
      :possible([license])
    }
    :one_of(parts) => take_best(parts, is_barred, preferred)
    :all_of(parts) => take_all(parts, is_barred, preferred)
  }
}

// An OR is possible if any of its parts is.
fn take_best(
  parts: List<Expression>,
  is_barred: pure fn(Str) -> Bool,
  preferred: [License],
) -> Attempt {
  spec offer = Expression.one_of(parts)
  claim is_outcome(result, offer, is_barred, preferred)

  var best: List<License>? = none, obstacles = List<License>()
  for at, part in parts {
    invariant are_own_and_barred(obstacles, offer, is_barred)
    invariant if best is some(taken) {
      // It's the pick of one part, and no part so far offers a better license by itself.
      (any tried in parts { is_pick(taken, tried, is_barred, preferred) })
        and every tried in parts[..at] { heeds(taken, tried, is_barred, preferred) }
    } else {
      every tried in parts[..at] { are_unavoidable(obstacles, tried) }
    }

    match avoid(part, is_barred, preferred) {
      :possible(taken) => {
        proof pick_heeds(taken, part, is_barred, preferred)
        place = rank(taken, preferred)
        if place == 0 { return :possible(taken) }  // With no preferences, that's the first one.
        if best is not some(leader) or place < rank(leader, preferred) { best = taken }
      }
      :impossible(more) => obstacles.append(more)
    }
  }

  if take best is some(taken) { :possible(taken) } else { :impossible(obstacles) }
}

// An AND is possible if all of its parts are. Each is tried, so that every obstacle is found.
fn take_all(
  parts: List<Expression>,
  is_barred: pure fn(Str) -> Bool,
  preferred: [License],
) -> Attempt {
  spec offer = Expression.all_of(parts)
  claim is_outcome(result, offer, is_barred, preferred)

  var taken = List<License>(), obstacles = List<License>(), is_possible = true
  spec var pieces = List<List<License>>()  // What was taken from each part.
  for at, part in parts {
    invariant are_own_and_barred(obstacles, offer, is_barred)
    invariant every piece in pieces { piece.size <= Size.max_items() }
    invariant if is_possible {
      pieces.size == at
        and taken == pieces.flat_map(piece => piece)
        and every done, tried in parts[..at] { is_pick(pieces[done], tried, is_barred, preferred) }
    } else {
      are_unavoidable(obstacles, offer)
    }

    match avoid(part, is_barred, preferred) {
      :possible(more) => {
        spec pieces.push(more)
        taken.append(more)
      }
      :impossible(more) => {
        is_possible = false
        obstacles.append(more)
      }
    }
  }

  if is_possible { :possible(taken) } else { :impossible(obstacles) }
}

// The lower, the better. Anything but a preferred license by itself ties for last. That includes
// whatever comes from an AND, which has a license for each of its parts, even if they're the same.
fn rank(taken: [License], preferred: [License]) -> Size {
  [only] = taken else return preferred.size
  preferred.find_where(each => each.equals_no_case_ascii(only)) else preferred.size
}

// ## What an attempt promises

spec fn is_outcome(
  attempt: Attempt,
  offer: Expression,
  is_barred: pure fn(Str) -> Bool,
  preferred: [License],
) -> Bool {
  match attempt {
    :possible(taken) => is_pick(taken, offer, is_barred, preferred)
    :impossible(obstacles) =>
      are_own_and_barred(obstacles, offer, is_barred) and are_unavoidable(obstacles, offer)
  }
}

spec fn are_own_and_barred(
  licenses: [License],
  offer: Expression,
  is_barred: pure fn(Str) -> Bool,
) -> Bool {
  every license in licenses { offer.mentions(license) and is_barred(license) }
}

// These licenses aren't barred, and are one alternative that heeds the preferences.
//
// The prover can't carry a recursive rule from one closure to another, and verdicts.stet has one
// for its code and one for its claims. So `is_alternative` is given a list of licenses that aren't
// barred instead, and has to hold for every such list, including the empty one.
pub spec fn is_pick(
  taken: [License],
  offer: Expression,
  is_barred: pure fn(Str) -> Bool,
  preferred: [License],
) -> Bool {
  (every license in taken { not is_barred(license) }) and every usable: List<License> {
    if (every license in usable { not is_barred(license) }) {
      is_alternative(taken, offer, usable, preferred)
    }
  }
}

// These are the licenses of one alternative, with none added or left out: they come from one part
// of each OR, and from every part of each AND. Each of those ORs heeds the preferences.
spec fn is_alternative(
  taken: [License],
  offer: Expression,
  usable: [License],
  preferred: [License],
) -> Bool {
  // So an alternative is enough, and has no license from outside. That needs no claim elsewhere.
  claim if result {
    suffice(taken, offer) and every license in taken { offer.mentions(license) }
  }

  heeds(taken, offer, license => not usable.has(license), preferred) and match offer {
    :license(license) => taken is [only] and only == license
    :all_of(parts) => any pieces: List<List<License>> {
      pieces.size == parts.size
        and taken == pieces.flat_map(piece => piece)
        and every at, part in parts { is_alternative(pieces[at], part, usable, preferred) }
    }
    :one_of(parts) => any part in parts { is_alternative(taken, part, usable, preferred) }
  }
}

// If a preferred license is offered by itself and isn't barred, then it's all that is taken, or
// else one that's preferred earlier is.
spec fn heeds(
  taken: [License],
  offer: Expression,
  is_barred: pure fn(Str) -> Bool,
  preferred: [License],
) -> Bool {
  every license: License {
    every place, wanted in preferred {
      if offers_alone(offer, license)
          and not is_barred(license)
          and is_same_license(wanted, license) {
        taken is [only] and any earlier in 0..=place { is_same_license(preferred[earlier], only) }
      }
    }
  }
}

// An OR offers this license by itself, however its run of ORs is parenthesized.
spec fn offers_alone(offer: Expression, wanted: License) -> Bool {
  // So if an attempt is impossible, every such license is among its obstacles.
  claim if result { satisfies([wanted], offer) }

  match offer {
    :license(license) => license == wanted
    :all_of(_) => false
    :one_of(parts) => any part in parts { offers_alone(part, wanted) }
  }
}

// A pick heeds every license that isn't barred, and not only those of one list.
proof fn pick_heeds(
  taken: [License],
  offer: Expression,
  is_barred: pure fn(Str) -> Bool,
  preferred: [License],
) {
  require is_pick(taken, offer, is_barred, preferred)
  claim heeds(taken, offer, is_barred, preferred)

  // Each such license is a usable list by itself.
  prove every license: License {
    if not is_barred(license) { is_alternative(taken, offer, [license], preferred) }
  }
}

// ## What an expression means

// Whether someone who follows these licenses may use the component.
pub spec fn satisfies(followed: [License], offer: Expression) -> Bool {
  match offer {
    :license(license) => followed.has(license)
    :all_of(parts) => every part in parts { satisfies(followed, part) }
    :one_of(parts) => any part in parts { satisfies(followed, part) }
  }
}

// Following all of these licenses is enough.
pub spec fn suffice(licenses: [License], offer: Expression) -> Bool {
  every followed: List<License> {
    if (every license in licenses { followed.has(license) }) { satisfies(followed, offer) }
  }
}

// Every alternative has at least one of these licenses.
pub spec fn are_unavoidable(licenses: [License], offer: Expression) -> Bool {
  every followed: List<License> {
    if satisfies(followed, offer) {
      any license in licenses { followed.has(license) }
    }
  }
}

// Licenses that are enough for an expression include one of any that are unavoidable.
pub proof fn must_overlap(obstacles: [License], offer: Expression) {
  require are_unavoidable(obstacles, offer)
  claim every taken: List<License> {
    if suffice(taken, offer) {
      any license in obstacles { taken.has(license) }
    }
  }
}
