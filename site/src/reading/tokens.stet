// Cuts a typed line into words, amounts, symbols and punctuation.
import unicode
import ../rules/menu { Cents }
import ./amounts {
  currency_signs, has_currency_sign, no_cents_mark, read_amount, read_pence, split_at_decimal_mark,
}
import ./denials { join_denials }
import ./notation { Notation }
import ./sizes { is_size_word }

// What comes before a token. A leader is a row of dots, or of dashes or underscores.
pub type Gap = joined | space | wide | leader

pub type Kind =
  | word
  | amount(Cents)
  // A number that's known not to be a price, and what it would be as one.
  | count(Cents)
  | market
  | symbols(List<Text>)
  | dash
  | slash
  | comma
  | colon
  | equals
  | open
  | close

// A line's id, and how many of its bytes come before something.
pub data Origin { line: Int = 0, at: Size = 0 }

pub data Token {
  text: Text,
  kind: Kind,
  gap: Gap,
  origin: Origin = Origin {},
  // This stands for a plus sign that wasn't typed.
  is_marked_extra: Bool = false,
  // A lone capital that the key explains is a symbol at the end of a name, and a word elsewhere.
  is_key_capital: Bool = false,
  // This is a number that's known to be part of a name, as in "Combo 2".
  is_in_name: Bool = false,
  // The symbols that it denies, as "not GF" does. They mark nothing, and it's shown as typed.
  denied: List<Text> = [],
}

// `start` is where `line` was typed.
pub fn tokens_of(
  line: Str,
  notation: Notation = Notation {},
  start: Origin = Origin {},
) -> List<Token> {
  var tokens = List<Token>(), rest = without_bullet(line, notation)
  end = start.at + unicode.split_suffix_where(line, is_space).0.size
  loop {
    gap = take_gap(edit rest)
    if rest.is_empty() { return join_denials(tokens, line, start.at) }
    (word_end, kind) = first_token(rest, gap, notation)
    size = if kind is :amount(_) {
      amount_size(rest, word_end, tokens.is_empty())
    } else {
      word_end
    }

    text = rest[..size]
    origin = Origin { ..start, at: end - rest.size }
    tokens.push(Token { text, kind, gap, origin, is_key_capital: notation.capitals.has(text) })
    rest = rest[size..]
  }
}

fn without_bullet(line: Str, notation: Notation) -> Str {
  text = without_spaces(line)
  if notation.sign_at(text) is not none { return text }
  for bullet in ["•", "◦", "▪", "· ", "- ", "– "] {
    if text.strip_prefix(bullet) is some(rest) and not rest.starts_with("/") { return rest }
  }

  text
}

pub fn is_space(c: Char) -> Bool {
  c is ' ' | '\t' | '\r' | '\u{a0}' | '\u{2000}'..='\u{200b}' | '\u{202f}' | '\u{3000}' | '\u{feff}'
}

// The text without the spaces at its ends, which may be such as no-break spaces.
pub fn without_spaces(text: Str) -> Str { unicode.trim_where(text, is_space) }

fn take_gap(edit rest: Str) -> Gap {
  var gap = Gap.joined
  loop {
    (spaces, after) = unicode.split_prefix_where(rest, is_space)
    if gap != :leader and not spaces.is_empty() {
      gap = if spaces.char_count() > 1 or spaces == "\t" { :wide } else { :space }
    }

    size = leader_size(after)
    rest = after[size..]
    if size == 0 { return gap }
    gap = :leader
  }
}

// The size of the leader that `text` starts with. In "... .50", the last dot is the price's.
fn leader_size(text: Str) -> Size {
  if text.starts_with(". .") {
    var rest = text[1..]
    while rest.strip_prefix(" .") is some(after) { rest = after }
    return text.size - rest.size
  }

  if not ["..", "…", ".…", "··", "__", "---", "——"].any(start => text.starts_with(start)) {
    return 0
  }

  fill = if text.starts_with("-") { "-" } else { ".…·_—" }
  unicode.split_prefix_where(text, c => fill.chars.any(other => other == c)).0.size
}

fn first_token(text: Str, gap: Gap, notation: Notation) -> (Size, Kind) {
  if bracketed_codes(text, notation) is some((size, codes)) { return (size, :symbols(codes)) }
  if notation.sign_at(text) is some(sign) { return repeated_symbol(text, sign) }
  if text.starts_with("--") { return (2, :dash) }
  if text.first_bytes(12).equals_no_case_ascii("market price") { return (12, :market) }

  first = unicode.first_graphemes(text, 1)
  if punctuation(first) is some(kind) { return (first.size, kind) }
  if starts_symbol(text, gap) { return repeated_symbol(text, first) }

  word = text[..word_size(text, notation)]

  // "GF*" seldom means what GF does.
  stars = unicode.split_prefix_where(text[word.size..], c => c == '*').0
  if is_usual_code(word) and stars != "" {
    return (word.size + stars.size, :symbols(["{word}{stars}"]))
  }

  (word.size, kind_of_word(word, gap, notation))
}

// The size of the amount that `text` starts with. It goes on past `word_end` in "4,-" and "4.- €",
// but not in the "1.- Tacos" that starts a line.
fn amount_size(text: Str, word_end: Size, is_first: Bool) -> Size {
  number = text[..word_end].trim_suffix(".")
  mark = no_cents_mark(text[number.size..]) else return word_end
  end = number.size + mark.size
  after = text[end..]
  is_before_name = after.trim().first_chars(1).chars.any(unicode.is_upper)
    or (mark.starts_with(".") and after.chars.any(unicode.is_letter))
  is_run_on = starts_with_letter(after) or starts_with_digit(after)
  if (is_first and is_before_name) or is_run_on or not number[number.size - 1].is_digit() {
    return word_end
  }

  (spaces, rest) = unicode.split_prefix_where(after, is_space)
  euro_follows = rest.strip_prefix("€") is some(next) and not starts_with_digit(next)
  if euro_follows and spaces.char_count() <= 1 { end + spaces.size + "€".size } else { end }
}

// Two stars are one symbol, and seldom mean what one star does.
fn repeated_symbol(text: Str, sign: Str) -> (Size, Kind) {
  var rest = text
  while rest.strip_prefix(sign) is some(after) { rest = after }
  size = text.size - rest.size
  (size, :symbols([text[..size]]))
}

table punctuation(text: Str) -> Kind? {
  "-" or "–" or "—" or "~" or "·" or "•" => :dash
  "/" or "|"                             => :slash
  "," or ";"                             => :comma
  ":"                                    => :colon
  "="                                    => :equals
  "(" or "["                             => :open
  ")" or "]"                             => :close
  else                                   => none
}

fn starts_symbol(text: Str, gap: Gap) -> Bool {
  var rest = text
  first = rest.next_char() else return false
  match first {
    '*' | '†' | '‡' | '^' | '§' | '¹' | '²' | '³' => true
    '#' => not starts_with_amount(rest)
    '+' => gap == :joined and not starts_with_amount(rest) and not starts_with_letter(rest.trim())
    '®' | '™' | '©' | '°' | '№' => false
    else => first > '~' and unicode.category(first) == :other_symbol
  }
}

// Symbols in brackets, such as "(V)", "[gf, vg]" or "(GF*, †)". Their case is kept, since some
// menus have "v" for vegetarian and "V" for vegan.
fn bracketed_codes(text: Str, notation: Notation) -> (Size, List<Text>)? {
  if not (text.starts_with("(") or text.starts_with("[")) { return none }
  (inside, some(_)) = text[1..].cut_in(ascii_set(")]")) else return none
  codes: List<Text> =
    inside.split_in(ascii_set(" ,/")).filter(code => code != "").map(code => "{code}")
  if codes.is_empty() or not codes.all(code => is_one_symbol(code, notation)) { return none }

  // "(S/M/L)" lists sizes.
  if inside.has('/') and codes.all(is_size_word) { return none }
  (inside.size + 2, codes)
}

pub fn is_one_symbol(text: Str, notation: Notation) -> Bool {
  is_code(text)
    or notation.capitals.has(text)
    or (first_token(text, :space, notation) is (size, :symbols(_)) and size == text.size)
}

const usual_codes: List<Text> = ["v", "vg", "ve", "vgn", "gf", "df", "nf", "gfo", "vo"]

pub fn is_usual_code(word: Str) -> Bool { usual_codes.has(word.lower_ascii()) }

pub fn is_code(word: Str) -> Bool {
  is_capitals = word.bytes.all(c => c is 'A'..='Z')
  is_usual_code(word)
    or (1 <= word.size <= 3 and is_capitals)
    or (word.size == 1 and word[0] is 'a'..='z')
}

fn word_size(text: Str, notation: Notation) -> Size {
  var size = 0
  for grapheme in unicode.graphemes(text) {
    if size > 0 and ends_word(text[..size], grapheme, text[size + grapheme.size..]) { break }
    if size > 0
        and notation.sign_at(text[size..]) is not none
        and read_amount(text[..size + grapheme.size]) is none {
      break
    }

    size += grapheme.size
  }

  size
}

fn ends_word(word: Str, next: Str, after: Str) -> Bool {
  ends_in_digit = word[word.size - 1].is_digit()
  if next.chars.any(is_space) {
    // One space doesn't part a sign from its number, as in "$ 9" and "9,50 €".
    is_money_sign = word == "+" or currency_signs.has(word)
    sign_follows =
      ends_in_digit and after.starts_with("€") and not starts_with_digit(after["€".size..])
    return not (sign_follows or (is_money_sign and starts_with_amount(after)))
  }

  // A number such as "9,50", "11:30" or "11am-3pm" is one word.
  if starts_with_digit(after) {
    if next is "," | ":" and ends_in_digit { return false }
    if next is "-" | "–" and starts_with_amount(word) { return false }
  }

  if next == "-" and starts_with_letter(after) { return false }
  rest = "{next}{after.first_chars(3)}"
  punctuation(next) is not none
    or leader_size(rest) > 0
    or starts_symbol(rest, :joined)
    or (next == "+" and starts_with_amount(after))
}

fn kind_of_word(word: Str, gap: Gap, notation: Notation) -> Kind {
  if read_amount(word) is some(cents) { return :amount(cents) }
  if notation.has_pence and read_pence(word) is some(pence) { return :amount(pence) }
  match word.lower_ascii()[..] {
    "mp" | "m.p." | "mkt" | "mkt." => :market
    "market" if gap == :leader => :market
    "free" if gap == :leader => :amount(0)
    else => :word
  }
}

pub fn starts_with_digit(text: Str) -> Bool { text.get(0)?.is_digit() else false }

pub fn starts_with_amount(text: Str) -> Bool {
  starts_with_digit(text.trim_prefix(".")) or currency_signs.any(sign => text.starts_with(sign))
}

fn starts_with_letter(text: Str) -> Bool { text.first_chars(1).chars.any(unicode.is_letter) }

// The tokens as they were typed, with one space for each gap.
pub fn text_of(tokens: [Token]) -> Text {
  var text = ""
  for at, token in tokens {
    if at > 0 and token.gap != :joined { text.add(" ") }
    text.add(token.text)
  }

  text
}

pub fn amounts_among(tokens: [Token]) -> List<Token> {
  tokens.filter(token => token.kind is :amount(_))
}

pub fn Token.is_apart(self) -> Bool { @gap is :wide | :leader }

pub fn Token.is_denial(self) -> Bool { not @denied.is_empty() }

pub fn Token.is_price(self) -> Bool { @kind is :amount(_) | :market }

// A whole number with no sign may be a count, or part of a name, as in "Chicken 65".
pub fn Token.is_bare_number(self) -> Bool {
  not (@is_marked_extra or @is_in_name) and @text.trim_suffix(".").parse_digits(10) is not none
}

// Whether this is an amount such as "4,-".
pub fn Token.is_dashed(self) -> Bool {
  @kind is :amount(_) and @text.chars.any(c => c is '-' | '–' | '—')
}

pub fn Token.has_plus_sign(self) -> Bool { @is_marked_extra or @text.starts_with("+") }

pub fn Token.is_surcharge(self) -> Bool { @is_price() and @has_plus_sign() }

// Whether it's written as only money is, as "$9", "+2", "75¢" and "80p" are.
pub fn Token.has_money_sign(self) -> Bool {
  @is_surcharge()
    or @text.contains("¢")
    or (@is_price() and read_pence(@text) is not none)
    or has_currency_sign(@text)
}

pub fn Token.has_cents(self) -> Bool { split_at_decimal_mark(@text.trim_suffix(".")).1?.size == 2 }

pub fn Token.is_separator(self) -> Bool { @kind is :dash | :slash | :comma | :colon | :equals }

pub fn Token.is_lowercase(self) -> Bool { @text.first_chars(1).chars.any(unicode.is_lower) }

pub fn Token.is_capitalized(self) -> Bool { @text.first_chars(1).chars.any(unicode.is_upper) }

// Whether this is one of `words`, which are in lower case and have spaces between them.
pub fn Token.is_one_of(self, words: Str) -> Bool {
  word = @text.trim_suffix(".")
  @kind is :word and words.words().any(other => other.equals_no_case_ascii(word))
}

// The tokens without the punctuation at their ends.
pub fn trimmed(tokens: [Token]) -> [Token] {
  from = tokens.find_where(token => not token.is_separator()) else return tokens[..0]
  last = tokens.find_last_where(token => not token.is_separator()) else from
  tokens[from..last + 1]
}

// How many tokens there are from an opening bracket, which `tokens` start with, to its closing one.
pub fn bracket_length(tokens: [Token]) -> Size? {
  var depth = 0
  for at, token in tokens {
    if token.kind is :open { depth += 1 }
    if depth == 0 { return none }
    if token.kind is :close { depth -= 1 }
    if depth == 0 { return at + 1 }
  }

  none
}
