// Reads one amount of money, as people type it.
import unicode
import ../rules/menu { Cents }
import ./tokens { without_spaces }

// A longer number is more likely a phone number or a slip than a price.
const most_digits = 6

pub const currency_signs: List<Text> = ["$", "€", "£"]

pub fn has_currency_sign(text: Str) -> Bool { currency_signs.any(sign => text.contains(sign)) }

// Reads "9", "9.5", "$9.50", "9,50 €", "+2", ".75", "75¢" or "1,200".
pub fn read_amount(word: Str) -> Cents? {
  var number = word.trim_prefix("+").trim_suffix(".").trim_suffix("ea")
  if number.strip_suffix("¢") is some(cents) { return digits(cents) }
  for sign in currency_signs {
    number = without_spaces(without_spaces(number).trim_prefix(sign).trim_suffix(sign))
  }

  (whole, fraction) = split_at_decimal_mark(number)
  cents = match fraction {
    none => 0
    some(part) if part.size == 1 => 10 * try digits(part)
    some(part) if part.size == 2 => try digits(part)
    else => return none
  }

  if whole == "" and fraction is not none { return cents }
  100 * (try whole_number(whole)) + cents
}

// The ",-" that `text` starts with, which stands for no cents after a number.
pub fn no_cents_mark(text: Str) -> Str? {
  if not (text.starts_with(",") or text.starts_with(".")) { return none }
  dashes = unicode.split_prefix_where(text[1..], c => c is '-' | '–' | '—').0
  if 1 <= dashes.char_count() <= 2 { text[..1 + dashes.size] } else { none }
}

// Reads "80p" or "+50p".
pub fn read_pence(word: Str) -> Cents? {
  digits(try word.trim_prefix("+").trim_suffix(".").lower_ascii().strip_suffix("p"))
}

// A comma is a decimal mark unless three digits follow it.
pub fn split_at_decimal_mark(number: Str) -> (Str, Str?) {
  if number.cut_last(',') is (whole, some(part)) and part.size <= 2 { return (whole, part) }
  number.cut('.')
}

fn whole_number(text: Str) -> Cents? {
  if text.size > 1 and text.starts_with("0") { return none }
  if text.cut(',') is (thousands, some(rest)) {
    return if rest.size == 3 and thousands != "" { digits("{thousands}{rest}") } else { none }
  }

  digits(text)
}

fn digits(text: Str) -> Cents? {
  if text.size > most_digits { return none }
  Cents.of(try text.parse_digits(10))
}

test "amounts are read in the ways that people type them" {
  expect ["9", "9.", "$9", "9.00", "+9", "9ea"].all(word => read_amount(word) == 900)
  expect ["9.5", "$ 9.50", "9,50 €", "£9.50", "+$9.50"].all(word => read_amount(word) == 950)
  expect [".75", "0.75", "75¢"].all(word => read_amount(word) == 75)
  expect read_amount("1,200") == 120_000 and read_amount("1,200.05") == 120_005
}

test "what isn't plainly an amount isn't read as one" {
  for word in ["", "$", ".", "9.505", "9.5O", "0142", "5550142", "8-12", "-3", "1,2,3", "12oz"] {
    expect read_amount(word) is none
  }
}
