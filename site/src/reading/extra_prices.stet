// Finds where an extra's prices start and end, on a line that may go on to another extra.
import ./counts { is_count_in_extra_name }
import ./doubts { doubted }
import ./fields { Fields }
import ./prices { find_run, read_asking, sized_run, typed_prices }
import ./sizes { size_length }
import ./tokens { Token, amounts_among, bracket_length, text_of, trimmed }
import ./typos { is_typo_in_extras }

pub const verbs = "add sub substitute swap"
pub const fillers = "for extra more each only just an additional"

// These may stand between two prices, as in "1 or 2" and "1  n/a  2", and name no extra.
const words_between_prices = "or and to ea per n a na x free"

// The tokens that the first extra's prices take up, and the prices and sizes in them.
pub fn extra_prices(tokens: [Token]) -> (Size, Size, Fields) {
  first = price_position(tokens) else return (tokens.size, tokens.size, Fields {})
  last = tokens.find_last_where(token => token.is_price()) else first
  for from in 1..=first {
    // A remark may run straight on from the last price, as in "sm 1  lg 2 any kind".
    run = sized_run(tokens, from) else sized_run(tokens[..last + 1], from) else continue
    if trimmed(tokens[..from]).all(token => token.is_one_of(verbs)) { break }
    return (from, run.to, run.fields(tokens))
  }

  (from, to) = (start_of_prices(tokens, first), end_of_prices(tokens, first))
  typed = tokens[from..to]

  // Pence are kept as typed too, but hold nothing, since the field is read with the menu's
  // notation.
  :prices(prices) = read_asking(text_of(typed)) else return (from, to, doubted(typed, :garbled))
  (from, to, Fields { price: typed_prices(prices), amounts: amounts_among(typed) })
}

// The first number that isn't part of the extra's name.
pub fn price_position(tokens: [Token]) -> Size? {
  for at, token in tokens {
    if token.is_price() and not (token.is_bare_number() and is_count_in_extra_name(tokens, at)) {
      return at
    }
  }

  none
}

fn start_of_prices(tokens: [Token], first: Size) -> Size {
  var from = first
  for at in reverse 0..first {
    if stands_for_price(tokens, at) { from = at } else if tokens[at].kind is not :slash { break }
  }

  from
}

fn end_of_prices(tokens: [Token], first: Size) -> Size {
  var to = first + 1, at = to
  while tokens.get(at) is some(token) {
    if token.is_price() or stands_for_price(tokens, at) {
      if starts_next_extra(tokens[to..at], tokens[at..]) { break }
      (to, at) = (at + 1, at + 1)
    } else if remark_length(tokens[at..]) is some(length) {
      at += length
    } else if token.kind is :open | :close or could_name(token) {
      break
    } else {
      at += 1
    }
  }

  to
}

// Whether this is a typo such as "1.5O", or the dash in "-/2".
pub fn stands_for_price(tokens: [Token], at: Size) -> Bool {
  if tokens[at].kind is not :dash { return is_typo_in_extras(tokens[at]) }
  tokens[max(at - 1, 0)..min(at + 2, tokens.size)].any(other => other.kind is :slash)
}

pub fn could_name(token: Token) -> Bool {
  token.kind is :word and not token.is_one_of("{fillers} {words_between_prices}")
}

// Whether the number that `rest` starts with is the next extra's count or price, as in "add ham 2,
// 2 eggs 3" and "add ham 2, $3 for shrimp". `between` parts it from the price before.
fn starts_next_extra(between: [Token], rest: [Token]) -> Bool {
  word = rest[1..].first_where(
    token => not (token.is_price() or token.kind is :slash or token.is_one_of(fillers))
  ) else return false
  if not could_name(word) or word.is_one_of(verbs) { return false }

  is_last = not rest[1..].any(token => token.is_price())
  if is_last and not names_after_price(rest[1..]) { return false }
  if between.any(token => token.kind is :comma or token.is_one_of("or and")) { return true }
  if not rest[0].is_bare_number() or rest[1].is_apart() { return false }

  is_parted = rest[0].is_apart() or between.any(token => token.kind is :dash)
  is_counting = size_length(rest) == 2 or (is_parted and could_name(rest[1]))
  clause = rest[1..(rest.find_where(token => token.kind is :comma) else rest.size)]
  is_counting and clause.any(token => token.is_price())
}

// The words after the last price are a name in "$3 for shrimp", and a remark in "$3 for any pizza".
fn names_after_price(words: [Token]) -> Bool {
  from = words.find_where(token => not token.is_one_of("extra more")) else return false
  words[from..] is [first, second, ..]
    and first.is_one_of("for")
    and not (second.is_one_of("any all each every") or size_length(words[from + 1..]) == 2)
}

// How many tokens at the start of `tokens` are a remark in brackets that has no price of its own.
pub fn remark_length(tokens: [Token]) -> Size? {
  start = try tokens.find_where(token => not token.is_separator() and token.kind is not :close)
  if tokens[start].kind is not :open { return none }
  end = start + (bracket_length(tokens[start..]) else tokens.size - start)
  is_limit = tokens.get(start + 1)?.is_one_of("max min limit") == true
  has_price = tokens[start..end].any(token => token.is_price() and not token.is_bare_number())
    or (find_run(tokens[start..end]) is not none and not is_limit)
  if has_price { none } else { end }
}
