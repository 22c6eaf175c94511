// Finds the prices on a line, such as "9/13" or "sm 3.50 lg 5".
import ../rules/menu { Asking, Price }
import ./counts { is_count_after_dots, is_count_in_dish, starts_with_count }
import ./fields { Fields }
import ./notation { Notation }
import ./sizes { size_length, size_name }
import ./symbols { is_mark }
import ./tokens { Token, amounts_among, tokens_of }
import ./typos { is_dotted_typo }

// Prices that stand together, in the tokens `from..to`. `sizes` is empty unless each is labeled,
// and `labels` has the position of each token that's part of a size.
pub data Run {
  from: Size,
  to: Size,
  prices: List<Price> = [],
  sizes: List<Text> = [],
  labels: List<Size> = [],
}

pub fn Run.fields(self, tokens: [Token]) -> Fields {
  places = List.filled_by(@to - @from, at => @from + at).filter(at => not @labels.has(at))
  Fields {
    price: typed_prices(@prices),
    sizes: @sizes.join(" / "),
    amounts: amounts_among(places.map(at => tokens[at])),
  }
}

// Reads a field that's meant for prices.
pub fn read_asking(text: Str, notation: Notation = Notation {}) -> Asking {
  if text.is_blank() { return :blank }
  if text.trim().equals_no_case_ascii("free") { return :prices([:amount(0)]) }
  tokens = tokens_of(text, notation)
  run = plain_runs(tokens, 0).last() else return :unreadable
  if run.to == tokens.size { :prices(run.prices) } else { :unreadable }
}

// The prices as they'd be typed in a field, which `read_asking` reads back.
pub fn typed_prices(prices: [Price]) -> Text { prices.map(typed_price).join("/") }

fn typed_price(price: Price) -> Text {
  match price {
    :amount(cents) if cents % 100 == 0 => "{cents / 100}"
    :amount(cents) => "{cents / 100}.{(cents % 100).zero_pad(2)}"
    :market => "MP"
    :not_offered => "-"
  }
}

// The run that's most likely to be the line's own prices.
pub fn find_run(tokens: [Token]) -> Run? {
  var runs = List<Run>()
  for from in 0..tokens.size {
    if (run_at(tokens, from) else dotted_run(tokens, from)) is some(run) { runs.push(run) }
  }

  if runs.first_where(run => tokens[run.from].is_apart()) is some(run) {
    // A price that's plainly one isn't passed over for a later one, which may be another dish's.
    return runs.first_where(other => other.from <= run.from and is_plain_price(tokens, other))
  }

  if runs.first() is some(run) { return run }

  // The description runs straight on from the price, as in "Larb $12 minced pork".
  for from, token in tokens {
    is_led_to = token.gap == :leader and not starts_with_count(tokens[from..])
    if token.is_price() and (is_led_to or not token.is_bare_number()) {
      return plain_runs(tokens, from).last()
    }
  }

  none
}

// The prices that a dotted line leads straight to at `from`, whatever follows them.
fn dotted_run(tokens: [Token], from: Size) -> Run? {
  if tokens[from].gap != :leader or is_count_after_dots(tokens[from..]) { return none }
  plain_runs(tokens, from).last()
}

// Whether a dotted line leads straight to a price at `at`, even one that can't be read.
pub fn is_dotted_price(tokens: [Token], at: Size) -> Bool {
  dotted_run(tokens, at) is not none or is_dotted_typo(tokens[at])
}

fn is_plain_price(tokens: [Token], run: Run) -> Bool {
  first = tokens[run.from]
  is_before_leader = tokens[run.to..].any(token => token.gap == :leader)
  first.is_apart() or run.sizes.size >= 2 or (not first.is_bare_number() and not is_before_leader)
}

// The longest run that starts at `from`, and is set off from what follows it.
pub fn run_at(tokens: [Token], from: Size) -> Run? {
  if is_count_in_dish(tokens, from) { return none }
  if labeled_run(tokens, from) is some(run) and is_set_off(tokens, run.to) { return run }
  plain_runs(tokens, from).last_where(run => is_set_off(tokens, run.to))
}

fn is_set_off(tokens: [Token], to: Size) -> Bool {
  next = tokens.get(to) else return true
  if next.kind is :slash and tokens.get(to + 1)?.is_price() is some(true) { return false }
  if tokens[to - 1].is_dashed() { return true }
  if tokens[to..].all(token => is_mark(token) or token.is_separator()) { return true }
  next.is_apart() or next.is_one_of("each ea per") or not (next.kind is :word or next.is_price())
}

// Each way to read unlabeled prices from `from` on, shortest first.
pub fn plain_runs(tokens: [Token], from: Size) -> List<Run> {
  var runs = List<Run>(), prices = List<Price>(), at = from
  while price_at(tokens, at) is some(price) {
    prices.push(price)
    if prices.any(other => other != :not_offered) { runs.push(Run { from, to: at + 1, prices }) }
    at = after_separator(tokens, at + 1)
  }

  runs
}

fn price_at(tokens: [Token], at: Size) -> Price? {
  is_beside_slash = tokens.get(at + 1)?.kind is some(:slash)
    or (at > 0 and tokens.get(at - 1)?.kind is some(:slash))
  match (try tokens.get(at)).kind {
    :amount(cents) => :amount(cents)
    :market => :market
    :dash if is_beside_slash => :not_offered
    else => none
  }
}

fn after_separator(tokens: [Token], at: Size) -> Size {
  if tokens.get(at) is some(token) and token.is_separator() { at + 1 } else { at }
}

// Several prices that each have a known size before them, or after them.
pub fn sized_run(tokens: [Token], from: Size) -> Run? {
  known = labels_first(tokens, from, size_length)
  if known.prices.size >= 2 and is_set_off(tokens, known.to) { return known }

  after = labels_last(tokens, from)
  if after.prices.size >= 2 { after } else { none }
}

fn labeled_run(tokens: [Token], from: Size) -> Run? {
  if sized_run(tokens, from) is some(run) { return run }
  if from == 0 or not tokens[from].is_apart() or is_dotted_typo(tokens[from]) { return none }

  // Any short labels will do after a gap, as in "Fried rice ... tofu 11 / shrimp 13".
  free = labels_first(tokens, from, short_label_length)
  if free.prices.size >= 2 and free.to == tokens.size { return free }
  known = labels_first(tokens, from, size_length)
  if known.prices.size == 1 { known } else { none }
}

fn short_label_length(tokens: [Token]) -> Size {
  length = tokens.find_where(token => token.kind is not :word) else 0
  if length <= 2 and not tokens[..length + 1].any(token => token.has_plus_sign()) {
    length
  } else {
    0
  }
}

fn labels_first(tokens: [Token], from: Size, label_length: fn([Token]) -> Size) -> Run {
  var run = Run { from, to: from }, at = from
  while at < tokens.size {
    label = tokens[at..at + label_length(tokens[at..])]
    price_place = after_separator(tokens, at + label.size)
    price = price_at(tokens, price_place) else break
    if label.is_empty() { break }
    run.add(label, at, price, price_place + 1)
    at = after_separator(tokens, run.to)
  }

  run
}

fn labels_last(tokens: [Token], from: Size) -> Run {
  var run = Run { from, to: from }, at = from
  while price_at(tokens, at) is some(price) {
    label = tokens[at + 1..at + 1 + size_length(tokens[at + 1..])]
    if label.is_empty() { break }
    run.add(label, at + 1, price, at + 1 + label.size)
    at = after_separator(tokens, run.to)
  }

  run
}

fn Run.add(edit self, label: [Token], label_at: Size, price: Price, to: Size) {
  @sizes.push(size_name(label))
  for at in 0..label.size { @labels.push(label_at + at) }
  @prices.push(price)
  @to = to
}
