// Gives a heading, a dish or an extra its symbols, once symbols.stet has told which are its own.
// What doesn't mark it stays among its words as typed, so that the diner still sees it.
import ./fields { Fields, append }
import ./symbols { choice_in, is_lettered }
import ./tokens { Token, text_of, tokens_of, trimmed }

// Gives `fields` the symbols in a token, and returns whether the token has to stay as well. It does
// if it has a denial, or has letters after a choice such as "Chicken or Tofu".
pub fn mark_with(edit fields: Fields, token: Token, is_after_choice: Bool) -> Bool {
  if token.kind is :symbols(symbols) {
    given = symbols.filter(symbol => not (is_after_choice and is_lettered(symbol)))
    append(edit fields.symbols, " ", given.join(" "))
    return token.is_denial() or given.size < symbols.size
  }

  // Otherwise it's bare letters such as GF, or the punctuation between them.
  if token.kind is :word and not is_after_choice { append(edit fields.symbols, " ", token.text) }
  token.is_denial() or is_after_choice
}

// For `marks` that are parted from the name by a wide gap or a remark. What stays ends the name.
pub fn mark_after_name(edit fields: Fields, marks: [Token]) {
  if marks.is_empty() { return }
  has_choice = choice_in(tokens_of(fields.name)) is not none
  var staying = List<Token>()
  for token in marks {
    if mark_with(edit fields, token, has_choice) { staying.push(token) }
  }

  append(edit fields.name, " ", text_of(trimmed(staying)))
}

// After the price, symbols are about the whole choice. What stays goes in the description.
pub fn mark_after_price(edit fields: Fields, marks: [Token]) {
  for token in marks {
    if mark_with(edit fields, token, false) { append(edit fields.description, ", ", token.text) }
  }
}
