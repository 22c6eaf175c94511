// Finds the remarks on a line of extras before its prices are read, so that no number in a remark
// is taken for one.
import ./counts { is_count_in_remark, is_led_count_in_extras, names_next_extra }
import ./dishes { prose }
import ./extra_prices { could_name, remark_length, stands_for_price, verbs }
import ./prices { sized_run }
import ./symbols { leading_marks }
import ./tokens { Token, bracket_length }

// `after` is the position of the token that it followed, once the remarks are out.
pub data Remark { after: Size, text: Text }

// Takes out the remarks in brackets that follow an extra's name, as in "Add shrimp (5) $8".
pub fn take_name_remarks(line: [Token]) -> (List<Token>, List<Remark>) {
  var kept = List<Token>(), remarks = List<Remark>(), rest = line
  while rest.first() is some(token) {
    length = name_remark_length(kept, rest) else {
      kept.push(token)
      rest = rest[1..]
      continue
    }

    remarks.push(Remark { after: kept.size - 1, text: prose(rest[..length]) })
    marks = leading_marks(rest[length..], true)
    kept.extend(as_symbols(marks))
    rest = rest[length + marks.size..]
  }

  (kept, remarks)
}

// A bare "V" is a symbol only by where it stands, so this settles that before it's moved.
pub fn as_symbols(marks: [Token]) -> List<Token> {
  marks.map(mark => if mark.kind is :word {
    Token { ..mark, kind: :symbols([mark.text]) }
  } else {
    mark
  })
}

fn name_remark_length(before: [Token], rest: [Token]) -> Size? {
  length = try bracket_length(rest)
  after = rest[length..]
  if rest[..length].any(it => it.has_money_sign()) or not ends_in_name(before, after) {
    return none
  }

  // In "(sm) 1 (lg) 2", the brackets have sizes.
  if sized_run(rest, 0) is not none { return none }
  if leads_to_price(after) { return length }

  // With no price after them, the brackets may have it themselves, as in "Add bacon (2)".
  is_past_prices =
    before.any(token => token.is_price()) and not after.any(token => token.is_price())
  if is_past_prices or is_lone_number(rest) { none } else { remark_length(rest) }
}

fn is_lone_number(tokens: [Token]) -> Bool { bracket_length(tokens) == 3 and tokens[1].is_price() }

// A name may end in a number if a dotted line follows, as in "Chicken 65 (6 pcs) ..... 4".
fn ends_in_name(before: [Token], after: [Token]) -> Bool {
  at = before.find_last_where(token => not token.is_separator() and token.kind is not :symbols(_))
    else return false
  if not before[at].is_price() {
    return could_name(before[at]) and not stands_for_price(before, at)
  }

  next = after.first_where(token => token.kind is not :symbols(_)) else return false
  before[at].is_bare_number() and not before[at].is_apart() and next.gap == :leader
}

// Whether a price comes before the next extra's name does.
fn leads_to_price(tokens: [Token]) -> Bool {
  // The comma in "(2) V, GF 3" doesn't lead to another extra.
  var at = leading_marks(tokens, true).size
  while tokens.get(at) is some(token) {
    is_price = token.is_price() and not is_led_count_in_extras(tokens, at)
    if is_price or stands_for_price(tokens, at) { return true }
    is_before_name = tokens.get(at + 1) is some(next) and could_name(next)
    if token.kind is :close
        or (is_before_name and (token.kind is :comma or token.is_one_of(verbs))) {
      return false
    }

    // Other brackets are another remark, or else another extra's price, as in "or egg (1.50)".
    length = bracket_length(tokens[at..]) else 1
    is_skipped = not tokens[at..at + length].any(it => it.has_money_sign())
      and (at > 0 or remark_length(tokens) is not none)
    at += if is_skipped { length } else { 1 }
  }

  false
}

// Makes plain words of the numbers after the line's last price, as in "1.50 each, up to 3". They
// aren't made `:count`s, since they have to be read as a remark's other words are.
pub fn make_words_of_closing_counts(edit tokens: [Token]) {
  var end: Size = 0, at: Size = 0
  while at < tokens.size {
    is_next_price = is_lone_number(tokens[at..]) and names_next_extra(tokens[end..at])
    is_aside = end > 0 and tokens[at].kind is :open and not is_next_price
    if is_aside and remark_length(tokens[at..]) is some(length) {
      at += length
      continue
    }

    if tokens[at].is_price() and not is_count_in_remark(tokens, end, at) { end = at + 1 }
    at += 1
  }

  for edit token in tokens[end..] {
    if token.is_price() { token.kind = :word }
  }
}
