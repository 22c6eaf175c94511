// Takes a dish's line apart into its name, symbols, description, prices and sizes.
import unicode
import ./doubts { split_at_price }
import ./fields { Fields, append }
import ./marking { mark_after_name, mark_after_price, mark_with }
import ./notation { Notation }
import ./symbols {
  choice_in, is_hedged, is_mark, is_unlettered_mark, is_mark_after_name, is_of_words, leading_marks,
  qualifies_marks,
}
import ./tokens { Gap, Token, bracket_length, text_of, tokens_of, trimmed }

const joining_words = "and with in of de la al con"

pub fn read_dish(line: [Token]) -> Fields {
  (from, to, prices) = split_at_price(line)
  var dish = prices
  read_before_price(edit dish, line[..from])

  end = closing_signs(line, from, to) else line.size
  (marks, words) = split_off_marks(line[to..words_end(line[..end], from, to)], false)
  mark_after_price(edit dish, marks)
  mark_after_price(edit dish, line[end..])
  append(edit dish.description, ", ", after_price(words))
  dish
}

// Reads the name, and then the description. Symbols that come between the two are the dish's, even
// after remarks in brackets, as in "Satay (4 pcs)† on skewers".
fn read_before_price(edit dish: Fields, tokens: [Token]) {
  name_size = name_length(tokens)
  read_name(edit dish, tokens[..name_size])

  var remarks = List<Token>(), rest = tokens[name_size..]
  while bracket_length(rest) is some(length) {
    remarks.extend(rest[..length])
    marks = leading_marks(rest[length..], true)
    mark_after_name(edit dish, marks)
    rest = rest[length + marks.size..]
  }

  about = remarks + rest
  is_by_name = name_size > 0 and not tokens[name_size - 1].is_separator()
  (marks, words) = split_off_marks(about, is_by_name)
  mark_after_name(edit dish, marks)
  dish.description = prose(words)
}

// Where the signs start that follow the price's brackets and end the line, as in "8 (4 pcs)†" and
// "($8)†". The prices are in the tokens `from..to`.
fn closing_signs(line: [Token], from: Size, to: Size) -> Size? {
  end = 1
    + try line.find_last_where(token => not is_unlettered_mark(token) and not token.is_separator())
  if end <= to or end == line.size or not is_unlettered_mark(line[end]) { return none }
  if from > 0 and bracket_length(line[from - 1..]) == end - from + 1 { return end }

  var at = to
  while at < end {
    at += if line[at].kind is :symbols(_) { 1 } else { try bracket_length(line[at..]) }
  }

  end
}

// The closing bracket in "Duck ($3 extra)" goes with the price, as the opening one does.
fn words_end(tokens: [Token], from: Size, to: Size) -> Size {
  is_bracketed = from > 0 and bracket_length(tokens[from - 1..]) == tokens.size - from + 1
  if is_bracketed and to < tokens.size { tokens.size - 1 } else { tokens.size }
}

// Reads a line under a dish that has no price yet, and so may end in it. Its symbols stay in it.
pub fn read_description(tokens: [Token]) -> Fields {
  (from, to, prices) = split_at_price(tokens)
  var dish = prices
  dish.description = prose(tokens[..from])
  append(edit dish.description, " ", after_price(tokens[to..]))
  dish
}

pub fn name_length(tokens: [Token]) -> Size {
  first = tokens.find_where(token => token.kind is :word) else return tokens.size
  for at in first + 1..tokens.size {
    if ends_name(tokens[first..at], tokens[at..]) { return at }
  }

  tokens.size
}

fn ends_name(name: [Token], rest: [Token]) -> Bool {
  next = rest[0]
  is_before_prose = rest.get(1) is some(word) and word.is_lowercase()
  match next.kind {
    _ if next.is_apart() or is_hedged(rest) or qualifies_marks(rest) => true
    :colon => true
    :dash => next.gap != :joined or next.text != "-"
    :open if is_before_prose or rest.size == 1 or rest.size > 4 => true
    :open => is_mark(rest[1]) and is_of_words(rest[1..], false)
    :comma => is_before_prose and name.size >= 2 and not name[0].is_lowercase()
    :symbols(_) => is_before_prose and not rest[1].is_one_of(joining_words)
    _ if is_mark(next) => next.text.size > 1 and is_before_prose and is_shouted(text_of(name))
    else => next.is_lowercase() and name.size >= 2 and is_shouted(text_of(name))
  }
}

pub fn is_shouted(text: Str) -> Bool {
  text.char_list().count(unicode.is_upper) >= 3 and not text.chars.any(unicode.is_lower)
}

// A bare "GF" after a name is a symbol. A lone "V" may be as in "Henry V", so it's one only if the
// key explains it.
pub fn read_name(edit dish: Fields, tokens: [Token]) {
  last_word = tokens.find_last_where(
    token => not is_mark_after_name(token) and not token.is_separator()
  ) else 0
  tail = tokens[min(last_word + 1, tokens.size)..]
  has_codes = tail.any(
    token => token.is_key_capital or (token.kind is :word and token.text.size > 1)
  ) or tokens.get(last_word)?.kind is some(:close)

  choice = choice_in(tokens) else tokens.size
  var name = List<Token>()
  for at, token in tokens {
    is_symbol = token.kind is :symbols(_) or (has_codes and at > last_word)
    if is_symbol {
      if mark_with(edit dish, token, at > choice) { name.push(token) }
    } else {
      // The space in "3. *Wonton" stays when the star goes.
      is_after_gone =
        at > 0 and tokens[at - 1].kind is :symbols(_) and name.last() != tokens[at - 1]
      gap = if is_after_gone { Gap.space } else { token.gap }
      name.push(Token { ..token, gap })
    }
  }

  dish.name = text_of(trimmed(name))
}

// The symbols that `tokens` start with, and what follows them.
fn split_off_marks(tokens: [Token], is_by_name: Bool) -> ([Token], [Token]) {
  var count: Size = 0
  for at, token in tokens {
    if token.is_separator() { continue }
    is_attached = at == count and (token.gap == :joined or (is_by_name and token.gap == :space))
    if not is_mark(token) or is_of_words(tokens[at..], is_attached) { break }
    count = at + 1
  }

  (tokens[..count], tokens[count..])
}

pub fn after_price(tokens: [Token]) -> Text {
  if tokens is [Token { kind: :slash, text: "/", .. }, _] { return "per {tokens[1].text}" }
  prose(tokens)
}

// The tokens as text, without the punctuation or the brackets around them.
pub fn prose(tokens: [Token]) -> Text {
  var inside = trimmed(tokens)
  opens = inside.count(token => token.kind is :open)
  if inside.last()?.kind is some(:open) {
    inside = inside[..inside.size - 1]
  } else if opens == 0 and inside.first()?.kind is some(:close) {
    inside = inside[1..]
  } else if opens == 1 and inside[0].kind is :open and inside[inside.size - 1].kind is :close {
    inside = inside[1..inside.size - 1]
  }

  text_of(trimmed(inside))
}

// Reads a field that's meant for symbols. Each is kept once.
pub fn read_symbols(text: Str, notation: Notation = Notation {}) -> List<Text> {
  var found = List<Text>()
  for token in tokens_of(text, notation) {
    symbols: List<Text> = match token.kind {
      :symbols(symbols) => if token.is_denial() { symbols + [token.text] } else { symbols }
      :comma | :slash | :open | :close => []
      else => [token.text]
    }

    for symbol in symbols {
      if not found.has(symbol) { found.push(symbol) }
    }
  }

  found
}
