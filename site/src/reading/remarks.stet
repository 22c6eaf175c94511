// Finds the remarks on a line of extras before its prices are read, so that no number in a remark
// is taken for one.
import ./dishes { prose }
import ./extra_prices { could_name, fillers, remark_length, stands_for_price, verbs }
import ./prices { sized_run }
import ./sizes { is_unit }
import ./symbols { leading_marks }
import ./tokens { Token, bracket_length, trimmed }

// A number after one of these words is a count or a time, as in "up to 3" and "until 11".
const counting_words = """
  serves feeds includes of choose pick any every first under over until till after before per with
  on in than about max min maximum minimum limit size to or and
  """

// These may lead to a price, as in "shrimp for 6", or to a count, as in "for 6 pieces".
const pricing_words = "for at from only just"

// A number before one of these words doesn't count it, as in "6 to any salad".
const remark_starts = "per to on in with any if when until after before limit max"

// `after` is the position of the token that it followed, once the remarks are out.
pub data Remark { after: Size, text: Text }

// Takes out the remarks in brackets that follow an extra's name, as in "Add shrimp (5) $8".
pub fn take_name_remarks(line: [Token]) -> (List<Token>, List<Remark>) {
  var kept = List<Token>(), remarks = List<Remark>(), rest = line
  while rest.first() is some(token) {
    length = name_remark_length(kept, rest) else {
      kept.push(token)
      rest = rest[1..]
      continue
    }

    remarks.push(Remark { after: kept.size - 1, text: prose(rest[..length]) })
    marks = leading_marks(rest[length..], true)
    kept.extend(as_symbols(marks))
    rest = rest[length + marks.size..]
  }

  (kept, remarks)
}

// A bare "V" is a symbol only by where it stands, so this settles that before it's moved.
pub fn as_symbols(marks: [Token]) -> List<Token> {
  marks.map(mark => if mark.kind is :word {
    Token { ..mark, kind: :symbols([mark.text]) }
  } else {
    mark
  })
}

fn name_remark_length(before: [Token], rest: [Token]) -> Size? {
  length = try bracket_length(rest)
  after = rest[length..]
  if rest[..length].any(it => it.has_money_sign()) or not ends_in_name(before, after) {
    return none
  }

  // In "(sm) 1 (lg) 2", the brackets have sizes.
  if sized_run(rest, 0) is not none { return none }
  if leads_to_price(after) { return length }

  // With no price after them, the brackets may have it themselves, as in "Add bacon (2)".
  is_past_prices =
    before.any(token => token.is_price()) and not after.any(token => token.is_price())
  if is_past_prices or is_lone_number(rest) { none } else { remark_length(rest) }
}

fn is_lone_number(tokens: [Token]) -> Bool { bracket_length(tokens) == 3 and tokens[1].is_price() }

// A name may end in a number if a dotted line follows, as in "Chicken 65 (6 pcs) ..... 4".
fn ends_in_name(before: [Token], after: [Token]) -> Bool {
  at = before.find_last_where(token => not token.is_separator() and token.kind is not :symbols(_))
    else return false
  if not before[at].is_price() {
    return could_name(before[at]) and not stands_for_price(before, at)
  }

  next = after.first_where(token => token.kind is not :symbols(_)) else return false
  before[at].is_bare_number() and not before[at].is_apart() and next.gap == :leader
}

// Whether a price comes before the next extra's name does.
fn leads_to_price(tokens: [Token]) -> Bool {
  // The comma in "(2) V, GF 3" doesn't lead to another extra.
  var at = leading_marks(tokens, true).size
  while tokens.get(at) is some(token) {
    is_counted = at > 0 and token.is_bare_number() and tokens[at - 1].is_one_of(counting_words)
    if (token.is_price() and not is_counted) or stands_for_price(tokens, at) { return true }
    is_before_name = tokens.get(at + 1) is some(next) and could_name(next)
    if token.kind is :close
        or (is_before_name and (token.kind is :comma or token.is_one_of(verbs))) {
      return false
    }

    // Other brackets are another remark, or else another extra's price, as in "or egg (1.50)".
    length = bracket_length(tokens[at..]) else 1
    is_skipped = not tokens[at..at + length].any(it => it.has_money_sign())
      and (at > 0 or remark_length(tokens) is not none)
    at += if is_skipped { length } else { 1 }
  }

  false
}

// Makes plain words of the numbers after the line's last price, as in "1.50 each, up to 3".
pub fn mark_closing_counts(edit tokens: [Token]) {
  var end: Size = 0, at: Size = 0
  while at < tokens.size {
    is_next_price = is_lone_number(tokens[at..]) and names_next_extra(tokens[end..at])
    is_aside = end > 0 and tokens[at].kind is :open and not is_next_price
    if is_aside and remark_length(tokens[at..]) is some(length) {
      at += length
      continue
    }

    if tokens[at].is_price() and not is_count(tokens, end, at) { end = at + 1 }
    at += 1
  }

  for edit token in tokens[end..] {
    if token.is_price() { token.kind = :word }
  }
}

// Whether the number at `at` counts something. The price before it ends at `end`, or that's 0.
fn is_count(tokens: [Token], end: Size, at: Size) -> Bool {
  (number, between, after) = (tokens[at], tokens[end..at], tokens[at + 1..])
  is_column = end > 0 and between.size == 1 and between[0].kind is :slash
  if number.has_money_sign() or number.kind is :market or is_column { return false }

  lead: read Token? = trimmed(between).last()
  is_led = lead?.is_one_of(counting_words) == true
  is_after_price = end > 0 and not between.any(token => token.kind is :word)
  if starts_with_unit(after) { return number.is_bare_number() or is_led or is_after_price }
  if not number.is_bare_number() or number.is_apart() { return false }

  is_before_noun =
    after.first() is some(next) and could_name(next) and not next.is_one_of(remark_starts)
  if end == 0 {
    has_name = between.any(token => could_name(token) and not token.is_one_of(verbs))
    is_before_word =
      after.first() is some(next) and next.kind is :word and not next.is_one_of(fillers)
    return if has_name { is_led and is_before_noun } else { is_before_word }
  }

  // "2, 3 strips" and "$2 3 strips" have a count, and "2 3 weekdays" has two columns.
  if is_after_price {
    return is_before_noun and (not between.is_empty() or tokens[end - 1].has_money_sign())
  }

  if between is [link] and link.is_one_of("or and to") { return is_before_noun }
  if lead?.is_one_of(pricing_words) == true { return not names_next_extra(between) }

  // One count may run on to another, as in "per 1/2 tray".
  is_led or lead?.is_price() == true
}

// The "in" of "4 in any salad" isn't inches.
pub fn starts_with_unit(tokens: [Token]) -> Bool {
  first = tokens.first() else return false
  if first.is_one_of("in") { return tokens.get(1)?.kind is not some(:word) }
  is_unit(first) or first.is_one_of("am pm a.m p.m")
}

// Whether the tokens after a price go on to another name, as in ", shrimp".
fn names_next_extra(tokens: [Token]) -> Bool {
  from = tokens.find_where(
    token => token.is_separator() or token.is_apart() or token.is_one_of("or and {verbs}")
  ) else return false
  tokens[from..].any(
    token => could_name(token) and not token.is_one_of("{pricing_words} {counting_words}")
  )
}
