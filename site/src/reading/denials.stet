// Finds letters that are denied, as in "NOT GF" and "can be made (V)". That's settled as a line is
// cut up, so that nothing that reads it afterwards can take them for symbols.
import unicode
import ./fields { Fields }
import ./symbols { is_lettered, is_mark_after_name }
import ./tokens { Token }

const denying_words: List<Text> = ["not", "no", "non"]

// Makes one word of each denial, with its letters. `line` was typed from the byte `start` on.
pub fn join_denials(take tokens: List<Token>, line: Str, start: Size) -> List<Token> {
  lower = line.lower_ascii()
  if not (lower.contains("no") or lower.contains("made")) { return tokens }

  var joined = List<Token>()
  for at, token in tokens {
    // The key's next entry isn't denied in "* = not GF, V = vegan".
    is_explained =
      tokens.get(at + 1)?.kind is some(:equals) and tokens[..at].any(other => other.kind is :equals)
    from = if is_explained { none } else { start_of_denial(joined, token) }
    if from is some(first_at) {
      first = copy joined[first_at]
      text = line[first.origin.at - start..token.origin.at + token.text.size - start]
      denied = first.denied + symbols_in(token).filter(symbol => not denies(symbol))
      joined.truncate(first_at)
      joined.push(Token { ..first, text, kind: :word, denied })
    } else {
      joined.push(denied_in_brackets(token))
    }
  }

  joined
}

fn symbols_in(token: Token) -> List<Text> {
  if token.kind is :symbols(symbols) { return symbols }
  if is_mark_after_name(token) { [token.text] } else { [] }
}

// Leaves "(V, NOT GF, †)" with just the symbols V and †.
fn denied_in_brackets(token: Token) -> Token {
  :symbols(symbols) = token.kind else return token
  at = symbols.find_where(symbol => denies(symbol)) else return token
  after = symbols[at + 1..].filter(symbol => not denies(symbol))
  denied = after.filter(symbol => is_lettered(symbol))
  if denied.is_empty() { return token }
  signs = after.filter(symbol => not is_lettered(symbol))
  Token { ..token, kind: :symbols(symbols[..at] + signs), denied }
}

// Where the denial starts among the tokens `before`, if `letters` are the next part of one.
fn start_of_denial(before: [Token], letters: Token) -> Size? {
  if before.is_empty() or letters.gap == :leader { return none }
  if not symbols_in(letters).any(symbol => is_lettered(symbol)) { return none }

  // A list goes on, as in "not GF, DF or V".
  last = try before.find_last_where(
    token => token.kind is not :comma | :slash and not token.is_one_of("& and or nor")
  )
  if before[last].is_denial() and before[last].kind is :word and not letters.is_apart() {
    return last
  }

  words = before[..1 + try before.find_last_where(token => token.kind is not :dash | :colon)]
  start_of_denying_words(words) else start_of_wrapped_words(words)
}

// Where "not" or "can be made" starts, if `tokens` end in such words.
fn start_of_denying_words(tokens: [Token]) -> Size? {
  match tokens {
    [.., _, be, made] if be.is_one_of("be") and made.is_one_of("made") => tokens.size - 3
    [.., last] if denies(last.text) => tokens.size - 1
    else => none
  }
}

// The same, for "(not)" and "*not*".
fn start_of_wrapped_words(tokens: [Token]) -> Size? {
  [.., end] = tokens else return none
  from = try start_of_denying_words(tokens[..tokens.size - 1])
  start = try tokens[..from].last()
  is_wrapped = (start.kind is :open and end.kind is :close)
    or (start.kind is :symbols(_) and start.text == end.text)
  if is_wrapped { from - 1 } else { none }
}

// Whether the last word of `text` is such as "not", whatever punctuation is around it.
fn denies(text: Str) -> Bool {
  words = unicode.split_where(text, c => not unicode.is_word_char(c))
  words.last_where(word => word != "") is some(word) and denying_words.has(word.lower_ascii())
}

// Takes the denials out of the `fields` that were read from `tokens`, for guessing the line's role.
// They can't be dropped before it's read, since a denial may be what ends a name.
pub fn drop_denials(edit fields: Fields, tokens: [Token]) {
  for denial in tokens {
    if not denial.is_denial() { continue }
    if denial.kind is :word {
      for ending in [" {denial.text}", " ({denial.text})", " [{denial.text}]"] {
        fields.name = fields.name.trim_suffix(ending)
      }
    } else {
      // "(NOT GF)" counts for no more than "(GF)" would, wherever it is.
      fields.name = fields.name.replace(denial.text, "").trim()
      fields.description = fields.description.replace(denial.text, "").trim()
    }
  }
}
