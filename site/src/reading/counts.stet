// Tells a number that counts or measures something from a price. A few wordings make a count on
// any line. Otherwise it depends on the line, so a dish, a heading and an extra each have their own
// tests: "max 2" is a price on a dish, and a count after an extra's price.
import ./extra_prices { could_name, fillers, stands_for_price, verbs }
import ./headings { serving_words }
import ./sizes { is_unit, size_length }
import ./symbols { is_mark }
import ./tokens { Token, trimmed }

// A number after one of these words is a count or a time, as in "serves 2" and "until 3".
const counting_words =
  "serves feeds of choose pick any under over until till to after before and or"

const dish_counting_words = "{counting_words} for no number at from since est top last level"

const extra_counting_words = """
  {counting_words} includes every first per with on in than about
  max min maximum minimum limit size
  """

// On an extra, these may lead to a price, as in "shrimp for 6", or to a count, as in "for 6
// pieces".
const pricing_words = "for at from only just"

// A number before one of these words doesn't count it, as in "18 with rice" and "6 to any salad".
const description_starts = "with in on over and plus is has serves {serving_words}"
const remark_starts = "per to on in with any if when until after before limit max"

// On any line

// Makes a `:count` of each number that's one wherever it stands, as in "(3 per order)" and "min 2",
// so that no heading, dish or extra can take it for a price. It's still known for a number.
pub fn mark_sure_counts(edit line: [Token]) {
  var depth = 0
  for at in 0..line.size {
    if line[at].kind is :open { depth += 1 }
    if line[at].kind is :close and depth > 0 { depth -= 1 }
    :amount(cents) = copy line[at].kind else continue
    if not line[at].is_bare_number() { continue }
    is_led = at > 0 and line[at - 1].is_one_of("min minimum any") and not line[at].is_apart()
    if is_led or (depth > 0 and is_per_order(line[at + 1..])) { line[at].kind = :count(cents) }
  }
}

// Whether the tokens after a number are "per order", or are such as the "/3 per order" of "2/3".
fn is_per_order(after: [Token]) -> Bool {
  from = after.find_where(token => not (token.kind is :slash or token.is_bare_number()))
    else return false
  after[from..] is [per, order, ..] and per.is_one_of("per") and order.is_one_of("order")
}

// The "in" of "4 in any salad" isn't inches.
fn starts_with_unit(tokens: [Token]) -> Bool {
  first = tokens.first() else return false
  if first.is_one_of("in") { return tokens.get(1)?.kind is not some(:word) }
  is_unit(first) or first.is_one_of("am pm a.m p.m")
}

// Whether the number with decimals at `at` is a measure, as in "0.25 lb" and "0,75 l". It has more
// units than a whole number, since the L in "S 9 L 13" is a size.
pub fn is_decimal_measure(tokens: [Token], at: Size) -> Bool {
  starts_with_unit(tokens[at + 1..]) or tokens.get(at + 1)?.is_one_of("l kg") == true
}

// As in "6 pieces" and "3 for 10", but not "30 for 2".
pub fn starts_with_count(tokens: [Token]) -> Bool {
  match tokens {
    [
      Token { kind: :amount(count) | :count(count), .. },
      link,
      Token { kind: :amount(price), .. },
      ..,
    ] if link.is_one_of("for") => count < price
    else => starts_with_unit(tokens[1..])
  }
}

// On a dish's line

// Whether what's before the number at `at`, or around it, shows that it starts no prices.
pub fn is_count_in_dish(tokens: [Token], at: Size) -> Bool {
  token = tokens[at]
  if not token.is_bare_number() or token.is_apart() { return false }
  if at == 0 {
    return token.text.ends_with(".") or not is_all_prices(tokens)
  }

  // The number ends a name, as in "Chicken 65 .... 12".
  is_named = tokens.get(at + 1) is some(next) and next.is_apart() and next.is_price()
  is_bracketed = tokens[at - 1].kind is :open and tokens.get(at + 1)?.kind is some(:close)
  is_named or is_bracketed or tokens[at - 1].is_one_of(dish_counting_words)
}

fn is_all_prices(tokens: [Token]) -> Bool {
  tokens.all(
    token => token.kind is not :word or token.is_one_of("each ea") or size_length([token]) > 0
  )
}

// Whether a dotted line that leads to `tokens` leads to a count. It does in "6 pcs", "1/2 lb" and
// "0,75 l", but not in "$12 lb" or "12.50 lb".
pub fn is_count_after_dots(tokens: [Token]) -> Bool {
  if tokens[0].has_money_sign() { return false }
  if not tokens[0].is_bare_number() and tokens.get(1)?.text == "l" { return true }
  is_fraction = tokens is [_, Token { kind: :slash, .. }, _, ..] and starts_with_unit(tokens[3..])
  not tokens[0].has_cents() and (is_fraction or starts_with_count(tokens))
}

// Whether a number after this word is too plainly a count to put a dish in doubt. "With 2" is,
// though it's a price where it ends the line.
pub fn leads_to_count(word: Token) -> Bool {
  word.is_one_of("with") or word.is_one_of(dish_counting_words)
}

// Whether the number at `at` may count the next word, or run on into a name, as in "Wings 6 pcs"
// and "Route 66 Burger".
pub fn may_count_next_word(tokens: [Token], at: Size) -> Bool {
  tokens.get(at + 1) is some(next)
    and next.kind is :word
    and not is_mark(next)
    and (is_unit(next) or next.text.ends_with("s") or not next.is_lowercase())
}

// Whether it surely does, as in "Fish Tacos 3 tortillas" and "Fish Tacos - 2 soft tortillas".
pub fn surely_counts_next_word(tokens: [Token], at: Size) -> Bool {
  tokens.get(at + 1) is some(next)
    and not next.is_one_of(description_starts)
    and (tokens[at - 1].is_separator() or is_unit(next) or is_plural(next))
}

fn is_plural(token: Token) -> Bool {
  word = token.text.lower_ascii().trim_suffix(".")
  word.ends_with("s") and not (word.ends_with("ss") or word.ends_with("us"))
}

// On a heading or a note

// The number at `at` is a count in "all 3 sauces are mild", and not in "all 14 with rice".
pub fn is_count_after_all(tokens: [Token], at: Size) -> Bool {
  tokens[at].is_bare_number() and tokens.get(at + 1)?.is_one_of("with and {serving_words}") == false
}

// On a line of extras

// Whether the word before it makes a count of the number at `at`, as in "up to 3".
pub fn is_led_count_in_extras(tokens: [Token], at: Size) -> Bool {
  at > 0 and tokens[at].is_bare_number() and tokens[at - 1].is_one_of(extra_counting_words)
}

// Whether the whole number at `at` is part of an extra's name, as it is in "add 2 eggs 3", "add 6
// oz steak 9" and "add Chicken 65 .... 4". The line's last number never is.
pub fn is_count_in_extra_name(tokens: [Token], at: Size) -> Bool {
  if not tokens[at + 1..].any(token => token.is_price()) { return false }
  next = tokens[at + 1..].first_where(token => token.kind is not :symbols(_)) else return false
  if next.is_price() { return next.gap == :leader and not tokens[at].is_apart() }
  is_before_word =
    next.kind is :word and not next.is_one_of(fillers) and not stands_for_price(tokens, at + 1)
  is_first = at == 0 or tokens[at - 1].is_one_of(verbs) or tokens[at - 1].is_separator()
  (is_before_word and is_first) or size_length(tokens[at..]) == 2
}

// Whether the number at `at` counts something, and so can't be the line's last price. The price
// before it ends at `end`, or that's 0.
pub fn is_count_in_remark(tokens: [Token], end: Size, at: Size) -> Bool {
  (number, between, after) = (tokens[at], tokens[end..at], tokens[at + 1..])
  is_column = end > 0 and between.size == 1 and between[0].kind is :slash
  if number.has_money_sign() or number.kind is :market or is_column { return false }

  lead: read Token? = trimmed(between).last()
  is_led = lead?.is_one_of(extra_counting_words) == true
  is_after_price = end > 0 and not between.any(token => token.kind is :word)
  if starts_with_unit(after) { return number.is_bare_number() or is_led or is_after_price }
  if not number.is_bare_number() or number.is_apart() { return false }

  is_before_noun =
    after.first() is some(next) and could_name(next) and not next.is_one_of(remark_starts)
  if end == 0 {
    has_name = between.any(token => could_name(token) and not token.is_one_of(verbs))
    is_before_word =
      after.first() is some(next) and next.kind is :word and not next.is_one_of(fillers)
    return if has_name { is_led and is_before_noun } else { is_before_word }
  }

  // "2, 3 strips" and "$2 3 strips" have a count, and "2 3 weekdays" has two columns.
  if is_after_price {
    return is_before_noun and (not between.is_empty() or tokens[end - 1].has_money_sign())
  }

  if between is [link] and link.is_one_of("or and to") { return is_before_noun }
  if lead?.is_one_of(pricing_words) == true { return not names_next_extra(between) }

  // One count may run on to another, as in "per 1/2 tray".
  is_led or lead?.is_price() == true
}

// Whether the tokens after a price go on to another name, as in ", shrimp".
pub fn names_next_extra(tokens: [Token]) -> Bool {
  from = tokens.find_where(
    token => token.is_separator() or token.is_apart() or token.is_one_of("or and {verbs}")
  ) else return false
  tokens[from..].any(
    token => could_name(token) and not token.is_one_of("{pricing_words} {extra_counting_words}")
  )
}
