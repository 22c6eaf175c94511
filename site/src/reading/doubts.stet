// Finds the prices that are in doubt. rules/doubt.stet has the kinds, and how they hold a dish.
import ../draft { Correction, corrected_by }
import ../rules/doubt { Doubt }
import ./counts {
  is_decimal_measure, leads_to_count, may_count_next_word, starts_with_count,
  surely_counts_next_word,
}
import ./extras { split_off_extras }
import ./fields { Fields, append }
import ./outline { Entry }
import ./prices { Run, find_run, is_dotted_price, run_at }
import ./scans { Scan }
import ./surcharges { hints_at_surcharge }
import ./symbols { is_mark }
import ./tokens { Token, amounts_among, starts_with_amount, text_of, trimmed }
import ./typos { closing_typo, is_dotted_typo, is_whole_number_typo }

// Every doubt is recorded here.
fn put_in_doubt(edit fields: Fields, doubt: Doubt) {
  (fields.price, fields.doubt) = (doubt.written(fields.price), doubt)
}

// A price in doubt, as it was typed in `tokens`.
pub fn doubted(tokens: [Token], doubt: Doubt) -> Fields {
  var fields = Fields { price: text_of(tokens), amounts: amounts_among(tokens) }
  put_in_doubt(edit fields, doubt)
  fields
}

// Doubts that show on the price's own line

// The tokens that a dish's prices take up, and the prices and sizes in them.
pub fn split_at_price(tokens: [Token]) -> (Size, Size, Fields) {
  typo = tokens.find_where(is_dotted_typo)
  run = find_run(tokens[..(typo else tokens.size)]) else {
    from = typo else closing_typo(tokens) else return (tokens.size, tokens.size, Fields {})
    return (from, tokens.size, doubted(tokens[from..], :garbled))
  }

  has_more = has_more_prices(tokens, run.to)
  if has_more and run_at(tokens, run.from) is not none {
    return (run.from, tokens.size, doubted(tokens[run.from..], :garbled))
  }

  if hints_at_surcharge(tokens[run.to..]) and not tokens[run.from].is_surcharge() {
    return (run.from, run.to, doubted(tokens[run.from..run.to + 1], :surcharge))
  }

  // The other price stays among the dish's words, which are there once she has settled this one.
  var prices = run.fields(tokens)
  if has_more or has_rival_price(tokens, run) { put_in_doubt(edit prices, :rivaled) }
  (run.from, run.to, prices)
}

// A line with another price further on may be two dishes, or have a typo as in "9/1O". Either way,
// the owner has to decide.
fn has_more_prices(tokens: [Token], from: Size) -> Bool {
  if tokens[from..] is [Token { kind: :slash, .. }, next, ..] and starts_with_amount(next.text) {
    return true
  }

  any at in from..tokens.size { tokens[at].is_price() and run_at(tokens, at) is not none }
}

// Whether a line has a price besides its `run`, where a dotted line leads straight to either. A
// number among words is a price if it has a sign, or has cents and isn't a measure.
fn has_rival_price(tokens: [Token], run: Run) -> Bool {
  has_other = any at in 0..tokens.size { not (run.from <= at < run.to) and is_money(tokens, at) }
  has_other and any at in 0..tokens.size { is_dotted_price(tokens, at) }
}

fn is_money(tokens: [Token], at: Size) -> Bool {
  if is_dotted_price(tokens, at) { return true }
  if not tokens[at].is_price() { return false }

  // A dish may be numbered, as in "1.10 Larb".
  tokens[at].has_money_sign()
    or (at > 0 and tokens[at].has_cents() and not is_decimal_measure(tokens, at))
}

// Doubts that depend on the rest of the section

// Gives a heading the price in one of its notes, unless it has that already.
pub fn add_shared_price(edit heading: Fields, price: Str) {
  if price == "" or price == heading.price { return }
  is_disputed = heading.price != ""
  append(edit heading.price, " or ", price)
  if is_disputed { put_in_doubt(edit heading, :disputed) }
}

// Finds the dishes whose prices are loose or hidden. That can depend on whether their section has a
// price, which may be in any of its notes or in a correction, so it waits for all the `entries`.
pub fn doubt_dishes(edit entries: [Entry], scans: [Scan], corrections: [Correction]) {
  places = Map.of(List.filled_by(scans.size, at => at), at => (scans[at].line.id, at))
  var has_shared_price = false
  for edit entry in entries {
    if entry.kind == :heading {
      has_shared_price =
        not corrected_by(corrections, entry.spot, :price, entry.fields.price).is_blank()
    }

    if entry.uncut_description.take() is some(uncut) and has_shared_price {
      entry.fields.description = uncut
      put_in_doubt(edit entry.fields, :loose)
    }

    if entry.kind != :dish or entry.fields.price != "" { continue }
    scan = scans[places.get(entry.spot.line) else panic("a dish has a line")]
    entry.fields.price =
      hidden_price(split_off_extras(scan.tokens).0, has_shared_price) else continue
    put_in_doubt(edit entry.fields, :hidden)
  }
}

// Whether a description's words run on to a price with no dotted line, as in "with brown rice $2".
pub fn ends_in_loose_price(tokens: [Token]) -> Bool {
  (from, to, prices) = split_at_price(tokens)
  last_word = tokens[..from].find_last_where(token => token.kind is :word) else return false
  prices.price != ""
    and not tokens[last_word + 1..=from].any(token => token.gap == :leader)
    and tokens[to..].all(
      token => token.kind is not :word or is_mark(token) or token.is_one_of("each ea")
    )
}

// What may be the price on a dish's line where none could be read, as in "Duck 18 with rice",
// "Duck 1O" and "Duck - Market".
fn hidden_price(tokens: [Token], has_shared_price: Bool) -> Text? {
  for at in 1..tokens.size {
    token = tokens[at]
    is_word = token.text == "AQ"
      or (token.is_one_of("market free") and at == last_word(tokens) and starts_clause(tokens, at))
    if is_whole_number_typo(token)
        or is_word
        or (token.is_bare_number() and could_be_price(tokens, at)) {
      return token.text
    }
  }

  if has_shared_price { number_after_name(tokens) } else { none }
}

// The number after two or more capitalized words that start a line, as in "Duck Curry 18 with
// pineapple", unless it's known for a count.
pub fn number_after_name(tokens: [Token]) -> Text? {
  at = try tokens.find_where(token => token.is_price())
  name = trimmed(tokens[..at]).filter(token => token.kind is not :symbols(_))
  words = name.filter(token => not token.is_one_of("& and"))
  if words.size < 2 or not words.all(word => word.is_capitalized()) { return none }
  if not tokens[at].is_bare_number() or leads_to_count(name[name.size - 1]) { return none }

  if surely_counts_next_word(tokens, at) { none } else { tokens[at].text }
}

fn last_word(tokens: [Token]) -> Size? { tokens.find_last_where(token => token.kind is :word) }

fn starts_clause(tokens: [Token], at: Size) -> Bool {
  tokens[at].is_apart() or tokens[at - 1].is_separator() or tokens[at - 1].kind is :open
}

// A number that ends a name may be a price, unless the next word is what it counts. So may the 10
// in "3 for 10".
fn could_be_price(tokens: [Token], at: Size) -> Bool {
  (before, number) = (tokens[at - 1], tokens[at])
  if number.kind is :count(_) { return false }
  if at >= 2 and before.is_one_of("for") and starts_with_count(tokens[at - 2..]) { return true }
  ends_name = before.kind is :word | :symbols(_) | :close
    and (before.is_denial() or not (before.is_lowercase() or leads_to_count(before)))
  (number.is_apart() or ends_name or before.is_one_of("from"))
    and not may_count_next_word(tokens, at)
}
