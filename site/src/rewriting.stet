// Writes new prices into the owner's text, in her own way.
import ./keeping { Repricing }
import ./reading/amounts { has_currency_sign, no_cents_mark, split_at_decimal_mark }
import ./reading/counts { is_decimal_measure }
import ./reading/outline { Outline }
import ./reading/scans { Line, Scan }
import ./reading/tokens { Origin, Token }
import ./rules/menu { Cents }

// An amount as it was typed, such as "+$", "1.50" and "ea". "Free" counts as 0.
data Spelling { before: Str, number: Str, after: Str }

fn spelling_of(amount: Str) -> Spelling {
  first = amount.bytes.find_where(c => c.is_digit())
    else return Spelling { before: "", number: "0", after: "" }
  last = amount.bytes.find_last_where(c => c.is_digit()) else first
  from = if amount[..first].ends_with(".") { first - 1 } else { first }
  Spelling { before: amount[..from], number: amount[from..=last], after: amount[last + 1..] }
}

// The decimals of an amount that has a decimal comma.
fn after_comma(amount: Str) -> Str? {
  if not amount.has(',') { return none }
  number = spelling_of(amount).number
  (whole, decimals) = split_at_decimal_mark(number)
  if number.get(whole.size) == ',' { decimals } else { none }
}

// Whether any price in the text has a decimal comma. "Pick 1,2 or 3" and "0,75 l" aren't prices.
pub fn has_decimal_comma(scans: [Scan], outline: Outline) -> Bool {
  amounts = outline.entries.flat_map(entry => entry.fields.amounts)
  amounts.any(amount => after_comma(amount.text) is not none)
    or scans.any(scan => any at in 0..scan.tokens.size {
      starts_with_comma_price(scan.tokens[at..])
    })
}

fn starts_with_comma_price(tokens: [Token]) -> Bool {
  if tokens[0].kind is not :amount(_) { return false }
  decimals = after_comma(tokens[0].text) else return false
  has_currency_sign(tokens[0].text) or (decimals.size == 2 and not is_decimal_measure(tokens, 0))
}

// Writes `cents` in the way that `amount` was typed.
fn respelled(amount: Str, cents: Cents, prefers_comma: Bool) -> Text {
  Spelling { before, number, after } = spelling_of(amount)
  figure = figure_like(number, cents, prefers_comma)
  for (unit, sign) in [("¢", "$"), ("p", "£"), ("P", "£")] {
    if after.strip_prefix(unit) is some(rest) {
      return if cents < 100 { "{before}{cents}{after}" } else { "{before}{sign}{figure}{rest}" }
    }
  }

  // The ",-" of "4,-" says that there are no cents.
  has_cents = split_at_decimal_mark(figure).1 is not none
  dash = if has_cents { no_cents_mark(after) else "" } else { "" }
  "{before}{figure}{after[dash.size..]}"
}

fn figure_like(number: Str, cents: Cents, prefers_comma: Bool) -> Text {
  (whole, decimals) = split_at_decimal_mark(number)
  units = if whole.has(',') { (cents / 100).with_commas() } else { "{cents / 100}" }
  if decimals is none and cents % 100 == 0 { return units }

  fraction = (cents % 100).zero_pad(2)
  has_comma = if decimals is none { prefers_comma } else { number[whole.size] == ',' }
  if has_comma { return "{cents / 100},{fraction}" }
  if whole == "" and cents < 100 { ".{fraction}" } else { "{units}.{fraction}" }
}

// New text for the bytes `from..to` of the line with this id.
data Rewrite { line: Int, from: Size, to: Size, text: Text }

// The lines, with each amount that's repriced written anew. `outline` was read from them.
pub fn raised_lines(
  lines: [Line],
  outline: Outline,
  repricings: [Repricing],
  prefers_comma: Bool,
) -> List<Line> {
  // No line comes, goes or moves, and none changes unless a repriced amount was read from it.
  claim result.size == lines.size and every at, line in lines {
    result[at].id == line.id
      and (result[at] == line or has_repriced_amount(line, outline, repricings))
  }

  rewritten(lines, rewrites_for(outline, repricings, prefers_comma))
}

pub spec fn has_repriced_amount(line: Line, outline: Outline, repricings: [Repricing]) -> Bool {
  any entry in outline.entries {
    (any it in repricings { it.spot == entry.spot })
      and any amount in entry.fields.amounts { amount.origin.line == line.id }
  }
}

fn rewrites_for(outline: Outline, repricings: [Repricing], prefers_comma: Bool) -> List<Rewrite> {
  // Each takes the place of just one amount, which a repriced spot's price was read from.
  claim every rewrite in result {
    any entry in outline.entries {
      (any it in repricings { it.spot == entry.spot }) and any amount in entry.fields.amounts {
        amount.origin == Origin { line: rewrite.line, at: rewrite.from }
          and amount.text.size == rewrite.to - rewrite.from
      }
    }
  }

  outline.entries.flat_map(entry => {
    repricing = repricings.first_where(it => it.spot == entry.spot) else return []
    amounts = entry.fields.amounts
    amounts.filter_map(amount => {
      now = try changed_to(amount, amounts, repricing)
      Origin { line, at } = amount.origin
      Rewrite {
        line,
        from: at,
        to: at + amount.text.size,
        text: respelled(amount.text, now, prefers_comma),
      }
    })
  })
}

// The new price of one of a spot's `amounts`, if that differs. Sizes that cost the same go by their
// order, which starts again where a note repeats its heading's prices.
fn changed_to(amount: Token, amounts: [Token], repricing: Repricing) -> Cents? {
  :amount(was) = amount.kind else return none
  turn = try amounts.filter(it => it.kind == amount.kind).find(amount)
  sizes =
    List.filled_by(repricing.was.size, at => at).filter(at => repricing.was[at] == :amount(was))
  if sizes.is_empty() { return none }
  :amount(now) = repricing.now[sizes[turn % sizes.size]] else return none
  if now == was { none } else { now }
}

fn rewritten(lines: [Line], rewrites: [Rewrite]) -> List<Line> {
  lines.map(line => Line {
    ..line,
    text: spliced(line.text, rewrites.filter(it => it.line == line.id).sorted_by(it => it.from)),
  })
}

fn spliced(line: Str, rewrites: [Rewrite]) -> Text {
  var text = "", done: Size = 0
  for rewrite in rewrites {
    text.add(line[done..rewrite.from])
    text.add(rewrite.text)
    done = rewrite.to
  }

  "{text}{line[done..]}"
}
