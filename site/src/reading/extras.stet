// Reads extras, such as "Add tofu 2, shrimp +4" or "$2 extra for brown rice".
import ./dishes { read_name }
import ./fields { Fields }
import ./prices { find_run, read_asking, typed_prices }
import ./sizes { capitalized, size_length }
import ./tokens { Token, text_of, trimmed }

const verbs = "add sub substitute swap"
const fillers = "for extra more each only just an additional"

// Whether a line is plainly of extras. "Extra Crispy Wings" is a dish, and "extra cheese" isn't.
pub fn is_extras_line(tokens: [Token]) -> Bool {
  words = tokens.filter(token => token.kind is not :open and not token.is_separator())
  [first, second, ..] = words[..] else return false
  at = words.find_where(token => token.is_price()) else return false
  if words[at].text.starts_with("+") or first.text.starts_with("+") { return true }
  if at == 0 { return second.is_one_of("extra more") }
  first.is_one_of("{verbs} add-on add-ons extras additional")
    or words[at - 1].is_one_of("add")
    or (first.is_one_of("extra") and second.is_lowercase())
    or second.is_one_of("additional")
}

pub fn read_extras(tokens: [Token]) -> List<Fields> {
  var extras = List<Fields>(), rest = tokens
  while not trimmed(rest).all(token => token.kind is :open | :close) {
    (first, size) = first_extra(rest)
    var extra = first
    rest = rest[size..]

    // In "Add tofu 2, shrimp 4", the shrimp is added too.
    verb = extras.last()?.name.cut(' ').0 else ""
    if is_verb(verb) and not is_verb(extra.name.cut(' ').0) { extra.name = "{verb} {extra.name}" }
    extras.push(Fields { ..extra, name: capitalized(extra.name) })
  }

  extras
}

fn is_verb(word: Str) -> Bool { verbs.words().any(verb => verb.equals_no_case_ascii(word)) }

// The first extra, and how many tokens it takes up.
fn first_extra(tokens: [Token]) -> (Fields, Size) {
  from = price_position(tokens) else tokens.size
  to = end_of_prices(tokens, from)
  var name = tokens[..from].filter(token => token.text != "+" and token.kind is not :open | :close)
  (more, size) = rest_of_name(name, tokens[to..])
  if name.size > 1 and name[name.size - 1].is_one_of("for add") { name.pop() }

  var extra = Fields { price: price_text(tokens[from..to]) }
  read_name(edit extra, name + more)
  extra.name = extra.name.trim_prefix("or ").trim_prefix("+")
  (extra, to + size)
}

// The tokens after an extra's price that belong to its name, and how many it uses up in all.
fn rest_of_name(name: [Token], after: [Token]) -> (List<Token>, Size) {
  // The price comes first in "add $2 for shrimp".
  if trimmed(name).all(token => token.is_one_of(verbs)) {
    end = after.find_where(token => token.kind is :comma | :close) else after.size
    return (without_fillers(after[..end]), min(end + 1, after.size))
  }

  end = after.find_where(token => token.kind is not :symbols(_) and not token.is_one_of(fillers))
    else after.size
  (after[..end].filter(token => token.kind is :symbols(_)), end)
}

fn without_fillers(tokens: [Token]) -> [Token] {
  tokens[(tokens.find_where(token => not token.is_one_of(fillers)) else tokens.size)..]
}

// The first number that isn't a count, as it is in "add 2 eggs" and "add 6 oz steak".
fn price_position(tokens: [Token]) -> Size? {
  for at, token in tokens {
    is_before_word =
      tokens.get(at + 1) is some(next) and next.kind is :word and not next.is_one_of(fillers)
    is_first = at == 0 or tokens[at - 1].is_one_of(verbs) or tokens[at - 1].is_separator()
    is_count =
      token.is_bare_number() and ((is_before_word and is_first) or size_length(tokens[at..]) == 2)
    if token.is_price() and not is_count { return at }
  }

  none
}

fn end_of_prices(tokens: [Token], from: Size) -> Size {
  var to = min(from + 1, tokens.size)
  while tokens[to..] is [Token { kind: :slash, .. }, next, ..] and next.is_price() { to += 2 }
  to
}

fn price_text(tokens: [Token]) -> Text {
  if read_asking(text_of(tokens)) is :prices(prices) {
    typed_prices(prices)
  } else {
    text_of(tokens)
  }
}

// Takes the extras out of a line that's about something else, as in "Burger 12 (add bacon 2)".
pub fn split_off_extras(tokens: [Token]) -> (List<Token>, List<Fields>) {
  for from in 1..tokens.size {
    if not starts_extras(tokens, from) { continue }
    to = end_of_extras(tokens, from)
    extras = read_extras(tokens[from..to])
    if extras.is_empty() or extras.any(extra => extra.price == "") { continue }

    brackets = if tokens[from - 1].kind is :open { 1 } else { 0 }
    rest = tokens[..from - brackets] + tokens[min(to + brackets, tokens.size)..]

    // The only price in "Hero - sub roll, ham and cheese 12" is the dish's.
    is_wordy = extras.any(extra => extra.name.has(',') or extra.name.words().list().size > 4)
    if not is_wordy or find_run(rest) is not none { return (rest, extras) }
  }

  (tokens, [])
}

// Extras end at their closing bracket, or at the dotted line that leads to the dish's own price.
fn end_of_extras(tokens: [Token], from: Size) -> Size {
  rest = tokens[from..]
  if tokens[from - 1].kind is :open {
    return from + (rest.find_where(token => token.kind is :close) else rest.size)
  }

  if find_run(tokens[..from]) is not none { return tokens.size }
  from + (rest.find_where(token => token.gap == :leader) else rest.size)
}

fn starts_extras(tokens: [Token], at: Size) -> Bool {
  before = tokens[at - 1]
  starts_clause =
    before.is_separator() or before.kind is :open or before.is_price() or before.text.ends_with(".")
  if not (starts_clause or tokens[at].is_apart()) { return false }
  rest = tokens[at..]
  clause =
    rest[..(rest.find_where(token => token.is_separator() or token.gap == :leader) else rest.size)]
  rest[0].is_one_of(verbs) or clause.any(token => token.is_price() and token.text.starts_with("+"))
}
