// Finds the ways of writing that a menu sets for itself, which its lines are then read by.
import unicode
import ../output/money { currency_in }
import ./amounts { currency_signs }
import ./legend { read_legend }
import ./roles { Role }
import ./scans { Line, scan_line }
import ./tokens { is_one_symbol, is_space, starts_with_amount, without_spaces }

pub data Notation {
  // What the key explains with "=", beyond the symbols that any menu may have.
  signs: List<Text> = [],
  capitals: List<Text> = [],
  // Whether "80p" is a price.
  has_pence: Bool = false,
}

// These hold a line together, so they can't be symbols.
const punctuation = `()[],;:=.…/-–—"“”'‘’`

const raised_digits = "⁰¹²³⁴⁵⁶⁷⁸⁹"

// `chosen` has the roles that the owner has chosen, by the lines' ids.
pub fn notation_of(lines: [Line], chosen: Map<Int, Role>) -> Notation {
  var notation = Notation { has_pence: is_in_pounds(lines) }
  for line in lines {
    role = chosen.get(line.id)
    if not line.text.has('=') or (role is not none and role != :legend) { continue }
    proposed = proposed_by(line.text)
    scan = scan_line(line, proposed) else continue
    if role is none and scan.has_sure_price() { continue }
    for mark in read_legend(scan.tokens) {
      if proposed.signs.has(mark.symbol) { notation.signs.push(mark.symbol) }
      if proposed.capitals.has(mark.symbol) { notation.capitals.push(mark.symbol) }
    }
  }

  notation
}

// The sign needn't be beside a number, as in "All prices are in £".
fn is_in_pounds(lines: [Line]) -> Bool {
  lines.any(line => line.text.contains("£"))
    and currency_in(lines.map(line => line.text).join("\n")) is :pound | :plain
}

// What stands alone before each "=" on a line that may be the key.
fn proposed_by(line: Str) -> Notation {
  var proposed = Notation {}
  for part in (line.cut_last('=').0).split('=') {
    words =
      unicode.split_where(part, c => is_space(c) or c is '(' | ')' | '[' | ']' | ',' | ';' | ':')
    word = words.last_where(other => other != "") else continue
    if word.char_count() == 1 and word.chars.all(unicode.is_upper) {
      proposed.capitals.push(word)
    } else if word.chars.all(could_be_symbol) and not is_one_symbol(word, Notation {}) {
      proposed.signs.push(word)
    }
  }

  proposed
}

fn could_be_symbol(c: Char) -> Bool {
  raised_digits.chars.any(digit => digit == c)
    or (unicode.is_punctuation_or_symbol(c) and not punctuation.chars.any(other => other == c))
}

// The sign that `text` starts with, unless that's part of an amount such as "$9" or "+2".
pub fn Notation.sign_at(self, text: Str) -> Text? {
  sign = try @signs.filter(other => text.starts_with(other)).max_by(other => other.size)
  rest = text[sign.size..]
  is_of_amount = if sign == "+" {
    starts_with_amount(rest)
  } else {
    currency_signs.has(sign)
      and starts_with_amount(without_spaces(rest))
      and not rest.starts_with(sign)
  }

  if is_of_amount { none } else { sign }
}
