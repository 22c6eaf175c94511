// Finds amounts that are added to a dish's price though they have no plus sign, as in "$2 extra".
import ./extra_prices { price_position }
import ./remarks { take_name_remarks }
import ./tokens { Token, is_usual_code }

// Marks a line's only price as a surcharge, if "extra" or "more" follows it and no other word does.
// A price may be one for each size, as in "2/3 extra".
pub fn mark_surcharge(edit line: [Token]) {
  last = line.find_last_where(is_word_or_price) else return
  if not says_extra(line[last]) { return }
  tokens = take_name_remarks(line[..last]).0
  from = price_position(tokens) else return
  for at in from + 1..tokens.size {
    is_next_size = tokens[at].is_price() and tokens[at - 1].kind is :slash
    if not is_next_size and tokens[at].kind is not :slash | :close { return }
  }

  line[last - (tokens.size - from)].is_marked_extra = true
}

fn is_word_or_price(token: Token) -> Bool {
  token.is_price() or (token.kind is :word and not is_usual_code(token.text))
}

// Whether the words after a price may make it a surcharge, as "extra per order" and "more (at
// dinner)" do. "Extra crispy" doesn't.
pub fn hints_at_surcharge(after: [Token]) -> Bool {
  if after.is_empty() or not says_extra(after[0]) { return false }
  next = after.get(1) else return true
  next.kind is not :word or next.is_one_of("each ea per charge for with on at if when after")
}

fn says_extra(token: Token) -> Bool {
  Token { ..token, text: token.text.trim_suffix("!") }.is_one_of("extra more")
}
