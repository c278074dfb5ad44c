// license-check [--unblock] [--prefer LICENSE]... COMPONENTS TABLE CANDIDATE...
import cli
import io
import system
import ./entries { Mistake }
import ./expression { License }
import ./policy { Policy }
import ./product
import ./report { Report }
import ./routes { Routes }

table Exit    | code: u8 {
  one_works   | 0
  none_works  | 1
  bad_input   | 2
  lost_output | 3
}

// Says which candidate licenses a product can be released under, and what blocks the others.
// With --unblock, it plans which of the product's own inclusions to link or drop. A plan has no
// needless change, but it needn't be the shortest possible.
// With --prefer, each OR that offers that license by itself takes it, unless it would clash. If it
// offers several, the earliest on the command line wins.
// Exits with 0 if at least one works, 1 if none does, and 2 for a mistake in the input.
data Options {
  components: cli.File,     // the product's components, their licenses and how each is included
  lawyers_table: cli.File,  // the lawyer's table of obligations and conflicts
  candidates: Candidates,   // a license that you'd like to release the product under
  unblock: Bool,            // add a plan for each blocked candidate, and what it would get then
  prefer: List<Text>,       // a license to take instead of the first one written
}

type Candidates = List<Text> where it.size > 0

Options is cli.Cli {
  components as "COMPONENTS",
  lawyers_table as "TABLE",
  candidates as "CANDIDATE",
  prefer as "--prefer LICENSE"
}

data BadInput { message: Text }

// `role` is what a message calls the argument.
fn parse_argument(role: Str, text: Str) -> License {
  if text.chars.any(c => c.is_unsafe_to_print()) {
    fail BadInput { message: "a {role} has a control character" }
  }

  expression.parse_license(text) catch e {
    fail BadInput { message: "{role} '{text}': {e.message}" }
  }
}

fn parse_preferred(text: Str, lawyers_table: Policy) -> License {
  license = parse_argument("preferred license", text)
  if lawyers_table.terms(license) is none {
    fail BadInput { message: "preferred license '{text}' is unknown: the table doesn't have it" }
  }

  license
}

fn load<T: Owned>(file: cli.File, parse: fn(Str) -> T fails Mistake) -> T {
  text = io.read_text(file.path()) catch e { fail BadInput { message: "{e.unquoted()}" } }
  parse(text) catch mistake {
    fail BadInput { message: "{file.path()}:{mistake.line}: {mistake.message}" }
  }
}

fn check(options: Options) -> Report {
  // The report is about the list, the table and the candidates that were read.
  claim if succeeds {
    (any product.parse(_) returned parsed { identical(result.routes.product, parsed) })
      and (any policy.parse(_) returned parsed { identical(result.policy, parsed) })
      and result.findings.size == options.candidates.size
      and every at, finding in result.findings {
        parse_argument("candidate", options.candidates[at]) returns candidate
          and finding.candidate == candidate
      }
  }

  // The preferences are those on the command line, in its order, and the table has each of them.
  claim if succeeds {
    result.preferred.size == options.prefer.size and every at, license in result.preferred {
      parse_argument("preferred license", options.prefer[at]) returns named
        and license == named
        and result.policy.terms(license) is not none
    }
  }

  claim if succeeds { result.has_plans(options.unblock) }

  candidates = options.candidates.map(text => parse_argument("candidate", text))
  components = load(options.components, text => product.parse(text))
  lawyers_table = load(options.lawyers_table, text => policy.parse(text))
  preferred = options.prefer.map(text => parse_preferred(text, lawyers_table))
  Report(Routes(components), lawyers_table, preferred, candidates, wants_plans: options.unblock)
}

fn complain(exit: Exit, message: Str) -> u8 {
  io.report(exit.code, "license-check: {system.unquoted_line(message)}")
}

fn main() -> u8 {
  // The exit codes are written out, so that a slip in the table of them can't change the claims.
  claim after cli.read<Options> returned _ { check called }
  claim after check returned _ { io.with_stdout called }
  claim every check(_) returned checked {
    if io.with_stdout returned _ {
      io.printed() == checked.written().bytes
        and result == if checked.has_one_that_works() { 0 } else { 1 }
    } else {
      result == 3
    }
  }

  claim if check failed _ { result == 2 and io.with_stdout never called }

  options = cli.read<Options>("license-check") catch e { return cli.report(e) }
  checked = check(options) catch e { return complain(:bad_input, e.message) }
  io.with_stdout(add => add(checked.written())) catch e {
    return complain(:lost_output, "the report is incomplete: {e.text()}")
  }

  if checked.any_works() { Exit.one_works.code } else { Exit.none_works.code }
}
