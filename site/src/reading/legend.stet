// Reads the lines in which the owner explains her symbols, such as "* spicy   (V) vegan".
import ../rules/marks { Mark }
import ./dishes { prose }
import ./sizes { capitalized }
import ./tokens { Token, is_code, is_usual_code }

// A longer meaning would crowd a dish's name, so it starts out as a footnote.
const longest_label = 18

// The symbols that a line explains. There are none unless it starts with one.
pub fn read_legend(line: [Token]) -> List<Mark> {
  is_introduced = line.first()?.is_one_of("key legend") is some(true)
  tokens = if is_introduced and line.size > 2 { line[2..] } else { line }
  starts = List.filled_by(tokens.size, at => at).filter(at => symbol_at(tokens, at) is not none)
  if starts.first() != 0 { return [] }

  var marks = List<Mark>()
  for index, start in starts {
    symbol = symbol_at(tokens, start) else panic("each start is a symbol")
    meaning = meaning_of(tokens[start + 1..(starts.get(index + 1) else tokens.size)])
    if meaning == "" { return [] }
    marks.push(Mark {
      symbol,
      meaning,
      showing: if meaning.char_count() <= longest_label { :label } else { :footnote },
    })
  }

  marks
}

fn symbol_at(tokens: [Token], at: Size) -> Text? {
  token = tokens[at]
  next = try tokens.get(at + 1)
  starts_clause = at == 0 or token.is_apart() or tokens[at - 1].kind is :comma | :slash | :dash
  match token.kind {
    :symbols([symbol]) if starts_clause or token.gap == :space => symbol
    :word if is_code(token.text) and next.kind is :equals => token.text
    :word if starts_clause and is_usual_code(token.text) => token.text
    :word if starts_clause and is_code(token.text) and next.kind is :dash | :colon => token.text
    else => none
  }
}

fn meaning_of(tokens: [Token]) -> Text {
  has_verb = tokens.size > 1 and tokens[0].is_one_of("means indicates denotes")
  capitalized(prose(if has_verb { tokens[1..] } else { tokens }))
}
