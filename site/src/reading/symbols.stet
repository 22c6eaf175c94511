// Tells a dish's own symbols from those that are part of a remark, which mark nothing.
import unicode
import ./tokens { Token, is_usual_code, text_of, tokens_of }

// These make a symbol before them conditional, as in "(V) if you ask".
const hedges = "on upon by if when available option optional possible without"

// These do so even from beyond a comma or a bracket, as in "GF (optional)".
const request_words = "request available option optional possible"

// These do so to a symbol after them, as in "can be made (GF)".
const qualifiers = "not non can may ask"

pub fn is_mark(token: Token) -> Bool { token.kind is :symbols(_) or is_usual_code(token.text) }

pub fn is_mark_after_name(token: Token) -> Bool { is_mark(token) or token.is_key_capital }

pub fn is_lettered(symbol: Str) -> Bool { symbol.chars.any(unicode.is_letter) }

// Whether a token is of symbols such as † and *, and has no letters.
pub fn is_unlettered_mark(token: Token) -> Bool {
  token.kind is :symbols(_) and not is_lettered(token.text)
}

// The position of the "or" in a name such as "Chicken or Tofu". Letters after it may be about just
// one of the choices.
pub fn choice_in(name: [Token]) -> Size? {
  after_first = 1 + try name.find_where(token => token.kind is :word)
  after_first + try name[after_first..].find_where(token => token.is_one_of("or"))
}

// A name without the letters that stayed in it after a choice.
pub fn without_letters(name: Str) -> Text {
  if not name.lower_ascii().contains(" or ") { return name }
  words = tokens_of(name).filter(token => token.kind is not :symbols(_))
  last = words.find_last_where(token => {
    not (is_mark(token)
      or token.is_separator()
      or (token.is_capitalized() and token.text.char_count() == 1))
  })

  text_of(words[..1 + (last else return name)])
}

// The symbols after a price or a bracket, up to any that's part of a remark. One that's joined on,
// as in "2† on request", never is.
pub fn leading_marks(tokens: [Token], is_after_name: Bool) -> [Token] {
  var count: Size = 0
  for at, token in tokens {
    if count > 0 and token.kind is :comma | :slash { continue }
    is_joined = at == count and token.gap == :joined and token.kind is :symbols(_)
    could_mark = if is_after_name { is_mark_after_name(token) } else { is_mark(token) }
    if not could_mark or (not is_joined and is_of_words(tokens[at..], at == count)) { break }
    count = at + 1
  }

  tokens[..count]
}

// Whether the symbol that `tokens` start with belongs to the words after it, as in "GF bread" and
// "Soup - (V) with tofu". `is_attached` is whether it directly follows what it could mark.
pub fn is_of_words(tokens: [Token], is_attached: Bool) -> Bool {
  is_before_word = after_marks(tokens).first()?.kind is some(:word)
  is_hedged(tokens) or (is_before_word and not (is_attached and tokens[0].kind is :symbols(_)))
}

// Whether `tokens` start with a symbol that holds only on some condition, as in "(GF) on request".
pub fn is_hedged(tokens: [Token]) -> Bool {
  if not is_mark_after_name(tokens[0]) { return false }
  after = after_marks(tokens)

  // In "Satay† (GF) on request" and "Oysters* on the half shell", the first symbol is the dish's.
  if tokens[0].gap == :joined and tokens[0].kind is :symbols(_) {
    others = tokens[1..].filter(token => not token.is_separator())
    is_alone = others.first() is some(next) and is_mark(next) and next.gap != :joined
    return not is_alone and is_on_request(after)
  }

  after.first()?.is_one_of(hedges) == true or is_on_request(after)
}

// Whether `tokens` start with words such as "can be made", which go on to a symbol.
pub fn qualifies_marks(tokens: [Token]) -> Bool {
  if not qualifiers.words().any(word => word == tokens[0].text.cut(' ').0) { return false }
  end = tokens.first_where(token => is_mark(token) or token.is_denial() or not token.is_lowercase())
    else return false
  end.is_denial() or is_mark_after_name(end)
}

// What follows the symbols that `tokens` start with, as far as the next wide gap.
fn after_marks(tokens: [Token]) -> [Token] {
  near = tokens[..1 + (tokens[1..].find_where(token => token.is_apart()) else tokens.size - 1)]
  var count: Size = 0
  for at, token in near {
    if is_mark_after_name(token) {
      count = at + 1
    } else if token.kind is not :comma | :slash {
      break
    }
  }

  near[count..]
}

// Whether the first clause says no more than "on request" or "optional" does.
fn is_on_request(tokens: [Token]) -> Bool {
  from = tokens.find_where(token => not token.is_separator() and token.kind is not :open)
    else return false
  rest = tokens[from..]
  clause = rest[..(rest.find_where(token => token.kind is not :word) else rest.size)]
  clause.any(word => word.is_one_of(request_words))
    and clause.all(word => word.is_one_of("{hedges} request only"))
}
