// Spots prices that are mistyped, such as "12.5O" with a letter O. Each place has its own test,
// since other things stand there that start with figures too.
import ./amounts { has_currency_sign, read_amount }
import ./sizes { is_size }
import ./times { is_part_of_hours }
import ./tokens { Token, starts_with_amount }

fn has_o_for_zero(text: Str) -> Bool { text.ends_with("O") }

fn is_written_like_money(text: Str) -> Bool { text.has('.') or has_currency_sign(text) }

// Straight after a dotted line, as "12.5O" and "$25pp" may be. This one overrules any later price,
// so it has to be sure, and passes over such as "5.2%".
pub fn is_dotted_typo(token: Token) -> Bool {
  token.gap == :leader
    and token.kind is :word
    and starts_with_amount(token.text)
    and (token.has_money_sign() or has_o_for_zero(token.text) or token.text.ends_with("pp"))
}

// Where one starts at the end of a dish's line that has no price, as in "Duck 12.5O", "Wine 8-12"
// and "Duck ..... ask". Sizes and times can stand there too.
pub fn closing_typo(tokens: [Token]) -> Size? {
  if tokens.find_last_where(token => token.gap == :leader) is some(at) and at > 0 {
    is_short = tokens.size - at <= 2 and not is_part_of_hours(tokens[tokens.size - 1], tokens)
    is_figures = starts_with_amount(tokens[at].text) and not is_part_of_hours(tokens[at], tokens)
    if is_short or is_figures { return at }
  }

  at = try tokens.find_last_where(token => token.kind is :word)
  last = tokens[at]
  if at == 0 or not starts_with_amount(last.text) { return none }
  is_money = is_written_like_money(last.text) or last.text.has('-') or last.is_apart()
  is_time =
    last.text.lower_ascii().trim_suffix(".").ends_with("m") or is_part_of_hours(last, tokens)
  if is_money and not (is_size(last) or is_time) { at } else { none }
}

// Anywhere among a dish's words, where only a whole number such as "1O" is plain enough.
pub fn is_whole_number_typo(token: Token) -> Bool {
  has_o_for_zero(token.text) and token.text.trim_suffix("O").to_int() is not none
}

// Beside an extra's prices, as in "ham 1/1.5O". It may have a plus sign there.
pub fn is_typo_in_extras(token: Token) -> Bool {
  text = token.text.trim_prefix("+").trim_suffix(".")
  token.kind is :word
    and starts_with_amount(text)
    and read_amount(text) is none
    and (is_written_like_money(text) or has_o_for_zero(text))
    and not is_size(token)
}
