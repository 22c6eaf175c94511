// Reads the lines in which the owner explains her symbols, such as "* spicy   (V) vegan".
import ../rules/marks { Mark }
import ./dishes { prose }
import ./sizes { capitalized }
import ./tokens { Token, is_code, is_usual_code, tokens_of }

// A longer meaning would crowd a dish's name, so it starts out as a footnote.
const longest_label = 18

const verbs = "means indicates denotes"

// The symbols that a line explains. There are none unless it starts with one.
pub fn read_legend(line: [Token]) -> List<Mark> {
  is_introduced = line.first()?.is_one_of("key legend") is some(true)
  tokens = if is_introduced and line.size > 2 { line[2..] } else { line }
  starts = List.filled_by(tokens.size, at => at).filter(at => symbol_at(tokens, at) is not none)
  if starts.first() != 0 { return [] }

  var marks = List<Mark>()
  for index, start in starts {
    symbol = symbol_at(tokens, start) else panic("each start is a symbol")
    meaning = meaning_of(tokens[start + 1..(starts.get(index + 1) else tokens.size)])
    if meaning == "" { return [] }
    marks.push(Mark {
      symbol,
      meaning,
      showing: if meaning.char_count() <= longest_label { :label } else { :footnote },
    })
  }

  marks
}

// Whether a line that could be the key only starts with letters, as "GF bread available" does. A
// key has a sign such as "=" after its letters, or else spells them out, as in "GF gluten free".
pub fn is_remark_on_codes(line: [Token]) -> Bool {
  is_defined = line.any(token => token.kind is :equals or token.is_one_of("key legend {verbs}"))
    or line.get(1)?.kind is some(:dash | :colon)
  not is_defined and read_legend(line).all(mark => is_code(mark.symbol) and not spells_out(mark))
}

fn spells_out(mark: Mark) -> Bool {
  code = mark.symbol.lower_ascii()
  words = tokens_of(mark.meaning.lower_ascii()).filter(token => token.kind is :word)
  words.any(word => word.text[0] == code[0])
    and code.bytes.all(letter => words.any(word => word.text.has(letter)))
}

fn symbol_at(tokens: [Token], at: Size) -> Text? {
  token = tokens[at]
  if token.is_denial() { return none }
  next = try tokens.get(at + 1)
  starts_clause = at == 0 or token.is_apart() or tokens[at - 1].kind is :comma | :slash | :dash
  match token.kind {
    :symbols([symbol]) if starts_clause or token.gap == :space => symbol
    :word if (is_code(token.text) or token.is_key_capital) and next.kind is :equals => token.text
    :word if starts_clause and is_usual_code(token.text) => token.text
    :word if starts_clause and is_code(token.text) and next.kind is :dash | :colon => token.text
    else => none
  }
}

fn meaning_of(tokens: [Token]) -> Text {
  has_verb = tokens.size > 1 and tokens[0].is_one_of(verbs)
  capitalized(prose(if has_verb { tokens[1..] } else { tokens }))
}
