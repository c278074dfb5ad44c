// Compares the printed report with the slow model in model/, on random products and tables.
import ./model/comparison { Outcome, expect_plans, expect_report, real_report }
import ./model/drawing { random_world, random_world_to_unblock, with_preferences }
import ./model/world { kinds }

test "the report agrees with the model" (seed: u64) { _ = expect_report(random_world(seed)) }

test "the plans agree with the model" (seed: u64) {
  _ = expect_plans(random_world_to_unblock(seed))
}

test "the report and the plans agree with the model, whatever is preferred" (seed: u64) {
  _ = expect_plans(with_preferences(random_world_to_unblock(seed), seed))
}

// ## How often each case is drawn
// A comparison says little about a case that is seldom drawn, so these also count them.

test "the random worlds reach each outcome often" {
  var seen = List<Outcome>()
  for seed in 0..300 { seen.append(expect_report(random_world(u64(seed)))) }
  for outcome in Outcome.all { expect seen.count(each => each == outcome) > 100 }
}

test "the random worlds reach each part of a plan often" {
  var printed = ""
  for seed in 0..300 {
    printed.add(expect_plans(random_world_to_unblock(u64(seed))))
  }

  parts = ["1 change:", "3 changes:", "to linked", "No longer", "would work", "would be undecided"]
  for part in parts { expect printed.count(part) > 20 }
  for kind in kinds { expect printed.count("drop app -{kind}->") > 20 }
}

test "preferences often change the terms, but nothing else" {
  var changed_reports = 0, changed_promises = 0
  for seed in 0..300 {
    world = random_world_to_unblock(u64(seed))
    before = real_report(world, wants_plans: true).written()
    after = expect_plans(with_preferences(world, u64(seed)))
    expect without_terms(after) == without_terms(before)

    paragraphs = before.split_text("\n\n").list()
    changed = after.split_text("\n\n").filter(paragraph => not paragraphs.has(paragraph))
    changed_promises += changed.count(paragraph => paragraph.starts_with("With these changes"))
    changed_reports += changed.count(paragraph => paragraph.contains(" works.\n"))
  }

  expect changed_reports > 20 and changed_promises > 20
}

// Returns the report, less the alternatives to take and the obligations to meet.
fn without_terms(printed: Str) -> Text {
  var kept = List<Text>(), is_in_terms = false
  for line in printed.lines() {
    is_in_terms = line is "  Take these alternatives:" | "  Meet these obligations:"
      or (is_in_terms and not line.is_empty())
    if not is_in_terms { kept.push(line) }
  }

  kept.join("\n")
}
