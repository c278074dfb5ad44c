// License expressions, such as "MIT OR (GPL-2.0-only WITH Classpath-exception-2.0 AND Zlib)".
import unicode

// A license's name. One that has an exception is a license of its own, named "A WITH B", because
// only the lawyer's table can say what the exception changes.
pub type License = Text

pub type Expression = license(License) | all_of(List<Expression>) | one_of(List<Expression>)

pub table SyntaxError | message: Str {
  missing_license     | "a license is missing"
  missing_exception   | "WITH needs an exception after it"
  misplaced_with      | "WITH can only follow a single license"
  missing_operator    | "an AND or an OR is missing"
  unclosed            | "a parenthesis isn't closed"
  unopened            | "a parenthesis is closed but wasn't opened"
  too_deep            | "the parentheses are nested too deeply"
  comment             | "a comment needs a line of its own"
  doubtful_or         | "punctuation makes an OR unclear. Use parentheses, as in (A, v2 WITH x) OR B"
  not_single          | "expected a single license, with no AND or OR"
}

// Two names stand for the same license if they differ in nothing but ASCII case.
pub spec fn is_same_license(a: Str, b: Str) -> Bool { a.bytes.equals_no_case_ascii(b.bytes) }

// Two names have the same key exactly if they stand for the same license.
pub fn key(license: Str) -> Text { license.lower_ascii() }

// WITH binds tightest, then AND, then OR.
pub fn parse(text: Str) -> Expression {
  var tokens = tokenize(text)
  if has_doubtful_or(tokens) { fail SyntaxError.doubtful_or }
  expression = parse_choice(edit tokens) catch TooDeep(_) { fail SyntaxError.too_deep }
  if tokens.first() is some(token) { fail token.unexpected() }
  expression
}

pub fn parse_license(text: Str) -> License {
  :license(license) = parse(text) else fail SyntaxError.not_single
  license
}

pub spec fn Expression.mentions(self, wanted: Str) -> Bool {
  match self {
    :license(license) => license == wanted
    :all_of(parts) | :one_of(parts) => any part in parts { part.mentions(wanted) }
  }
}

pub fn Expression.licenses(self) -> Set<License> {
  claim every license: License { result.has(license) == @mentions(license) }

  var found = Set<License>()
  match self {
    :license(license) => { found.add(license) }
    :all_of(parts) | :one_of(parts) => for part in parts { found.add_all(part.licenses()) }
  }

  found
}

pub fn Expression.has_choice(self) -> Bool {
  match self {
    :license(_) => false
    :all_of(parts) => parts.any(part => part.has_choice())
    :one_of(_) => true
  }
}

// Every nested group gets parentheses, so that a reader needn't know the precedence.
pub fn Expression.written(self) -> Text {
  match self {
    :license(license) => license
    :all_of(parts) => parts.map(part => part.written_as_operand()).join(" AND ")
    :one_of(parts) => parts.map(part => part.written_as_operand()).join(" OR ")
  }
}

fn Expression.written_as_operand(self) -> Text {
  if self is :license(license) {
    words = license.words().list()
    if words.all(word => is_plain(word)) and not names_more_versions(words) { return license }
  }

  "({@written()})"
}

type Token = word(Text) | and_operator | or_operator | with_operator | open | close

fn tokenize(text: Str) -> Deque<Token> {
  var tokens = Deque<Token>()
  spaced = text.replace("(", " ( ").replace(")", " ) ")
  words = unicode.words(spaced)
  for at, word in words {
    if starts_comment(word) { fail SyntaxError.comment }
    tokens.push_back(match word.upper_ascii() {
      // As an operator, the "or" in "A or later AND B" would offer A without B.
      "AND" | "OR" if ends_operand(tokens) and names_more_versions(words[at + 1..]) => :word(word)
      "AND" => :and_operator
      "OR" => :or_operator
      "WITH" => :with_operator
      "(" => :open
      ")" => :close
      else => :word(word)
    })
  }

  tokens
}

fn ends_operand(tokens: Deque<Token>) -> Bool { tokens.last() is some(:word(_) | :close) }

const articles: List<Text> = ["a", "any", "all"]
const range_words: List<Text> = ["later", "newer", "higher", "greater", "above", "up", "subsequent"]

// Whether these words begin like the end of "GPL 2 or later" or "GPL 2 or any newer version".
fn names_more_versions(words: [Str]) -> Bool {
  has_article = words.first() is some(first) and articles.has(first.lower_ascii())
  word = words.get(if has_article { 1 } else { 0 }) else return false
  range_words.has(unicode.trim_where(word, c => unicode.is_punctuation_or_symbol(c)).lower_ascii())
}

// A license may be named by its URL, so the slashes in "https://" don't count.
fn starts_comment(word: Str) -> Bool { word.has('#') or word.replace("://", "").contains("//") }

// Punctuation has too many meanings to list. It may begin a comment, so "A ; not B or C" mustn't
// offer C, or end a choice, so "A or B, and C" mustn't offer A alone. A word that isn't plain is
// only safe beside an OR if parentheses set it apart.
fn has_doubtful_or(tokens: Deque<Token>) -> Bool {
  var group = Group {}, outer_groups = List<Group>()
  for token in tokens {
    match token {
      :word(word) => if not is_plain(word) { group.has_punctuation = true }
      :or_operator => group.has_or = true
      :open => {
        outer_groups.push(group)
        group.has_or = false  // A comment would carry on into the new group.
      }
      :close => group = outer_groups.pop() else return false  // The parser refuses this.
      :and_operator | :with_operator => {}
    }

    if group.has_or and group.has_punctuation { return true }
  }

  false
}

// What has been seen so far in an expression, or in one pair of its parentheses.
data Group { has_or: Bool = false, has_punctuation: Bool = false }

const joiners = ascii_set("-._/:+'")

// A plain word is runs of letters and digits with one joiner between them, and may end in a plus.
fn is_plain(word: Str) -> Bool {
  word.trim_suffix("+").split_in(joiners).all(run => {
    not run.is_empty() and run.chars.all(c => unicode.is_letter(c) or unicode.is_digit(c))
  })
}

// Says what's wrong when this token follows a complete expression.
fn Token.unexpected(self) -> SyntaxError {
  match self {
    :with_operator => :misplaced_with
    :close => :unopened
    else => :missing_operator
  }
}

fn eat(edit tokens: Deque<Token>, wanted: Token) -> Bool {
  is_next = tokens.first() is some(token) and token == wanted
  if is_next { _ = tokens.pop_front() }
  is_next
}

fn parse_choice(edit tokens: Deque<Token>) -> Expression {
  max_depth 1000  // This only protects the stack.

  var parts: List<Expression> = [parse_conjunction(edit tokens)]
  while eat(edit tokens, :or_operator) { parts.push(parse_conjunction(edit tokens)) }
  if parts.size == 1 { parts.remove(0) } else { :one_of(parts) }
}

fn parse_conjunction(edit tokens: Deque<Token>) -> Expression {
  var parts: List<Expression> = [parse_operand(edit tokens)]
  while eat(edit tokens, :and_operator) { parts.push(parse_operand(edit tokens)) }
  if parts.size == 1 { parts.remove(0) } else { :all_of(parts) }
}

fn parse_operand(edit tokens: Deque<Token>) -> Expression {
  if eat(edit tokens, :open) {
    group = parse_choice(edit tokens)
    next = tokens.pop_front() else fail SyntaxError.unclosed
    if next is not :close { fail next.unexpected() }
    return group
  }

  license = parse_name(edit tokens) else fail SyntaxError.missing_license
  if not eat(edit tokens, :with_operator) { return :license(license) }
  exception = parse_name(edit tokens) else fail SyntaxError.missing_exception
  :license("{license} WITH {exception}")
}

// A name may be any words, so that "Public Domain" is an unknown license and not a syntax error.
fn parse_name(edit tokens: Deque<Token>) -> Text? {
  var words = List<Text>()
  while tokens.first() is some(:word(word)) {
    words.push(word)
    _ = tokens.pop_front()
  }

  if words.is_empty() { none } else { words.join(" ") }
}
