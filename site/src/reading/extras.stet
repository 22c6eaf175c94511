// Reads extras, such as "Add tofu 2, shrimp +4" or "$2 extra for brown rice".
import ./dishes { after_price, prose, read_name }
import ./extra_prices {
  extra_prices, fillers, price_position, remark_length, stands_for_price, verbs,
}
import ./fields { Fields, append }
import ./marking { mark_after_price }
import ./prices { find_run }
import ./remarks { as_symbols, make_words_of_closing_counts, take_name_remarks }
import ./sizes { capitalized }
import ./symbols { leading_marks, without_letters }
import ./tokens { Token, bracket_length, trimmed }

const openers = "{verbs} add-on add-ons extras additional"

// These only introduce extras, as in "Toppings (ham +1)".
const labels = "extra topping toppings protein proteins options upgrades"

// Whether a line is plainly of extras. "Extra Crispy Wings" is a dish, and "extra cheese" isn't.
pub fn is_extras_line(tokens: [Token]) -> Bool {
  reads_as_extras(tokens) and not only_carries_extras(tokens)
}

// Whether a line is of something else as well, as "Pho (beef +4)" and "Pho, beef +4 ..... 9" are.
fn only_carries_extras(tokens: [Token]) -> Bool {
  (rest, extras) = split_off_extras(tokens)
  if extras.is_empty() or extras.any(extra => extra.name == "") { return false }
  first = rest.first_where(token => token.kind is :word) else return false
  if first.is_lowercase() or first.is_one_of("{openers} {labels}") { return false }
  if rest.any(token => token.is_surcharge()) { return false }
  is_bracketed =
    rest.count(token => token.kind is :open) < tokens.count(token => token.kind is :open)
  is_bracketed or is_verb(extras[0].name.cut(' ').0) or find_run(rest) is not none
}

fn reads_as_extras(tokens: [Token]) -> Bool {
  if is_priced_by_surcharge(tokens) { return true }
  words = tokens.filter(token => token.kind is not :open and not token.is_separator())
  [first, second, ..] = words[..] else return false
  at = words.find_where(token => token.is_price() or token.kind is :count(_)) else return false
  if words[at].has_plus_sign() or first.has_plus_sign() { return true }
  if at == 0 { return second.is_one_of("extra more") }
  first.is_one_of(openers)
    or words[at - 1].is_one_of("add")
    or (first.is_one_of("extra") and second.is_lowercase())
    or second.is_one_of("additional")
}

// Whether a line has no price of its own but a surcharge, whatever numbers are in its name.
fn is_priced_by_surcharge(line: [Token]) -> Bool {
  if not line.any(token => token.is_surcharge() or token.is_one_of("add")) { return false }
  tokens = take_name_remarks(line).0
  at = price_position(tokens) else return false
  is_added = tokens[at].is_surcharge() or (at > 0 and tokens[at - 1].is_one_of("add"))

  // In "12. Pad Thai, shrimp +2", there's a dish before the extra.
  if is_added and not trimmed(tokens[..at]).any(token => token.is_separator()) { return true }

  words = split_off_extras(line).0
  find_run(words) is some(run) and words[run.from..run.to].any(token => token.is_surcharge())
}

pub fn read_extras(line: [Token]) -> List<Fields> {
  (kept, remarks) = take_name_remarks(line)
  var tokens = kept
  make_words_of_closing_counts(edit tokens)

  var extras = List<Fields>(), from: Size = 0
  while not trimmed(tokens[from..]).all(token => token.kind is :open | :close) {
    (first, size) = first_extra(tokens[from..])
    var extra = Fields { ..first, description: "" }
    for remark in remarks {
      if from <= remark.after < from + size { append(edit extra.description, ", ", remark.text) }
    }

    append(edit extra.description, ", ", first.description)
    from += size

    // In "Add tofu 2, shrimp 4", the shrimp is added too.
    verb = extras.last()?.name.cut(' ').0 else ""
    if is_verb(verb) and not is_verb(extra.name.cut(' ').0) { extra.name = "{verb} {extra.name}" }
    extras.push(Fields { ..extra, name: capitalized(extra.name) })
  }

  extras
}

fn is_verb(word: Str) -> Bool { verbs.words().any(verb => verb.equals_no_case_ascii(word)) }

// The first extra, and how many tokens it takes up.
fn first_extra(tokens: [Token]) -> (Fields, Size) {
  (from, to, prices) = extra_prices(tokens)
  is_last = not any at in to..tokens.size { tokens[at].is_price() or stands_for_price(tokens, at) }
  var extra = prices, name = name_words(tokens[..from]), tail = Tail { rest: tokens[to..] }

  // As in "add $2 for shrimp".
  is_price_first = trimmed(name).all(token => token.is_one_of(verbs))
  if name.size > 1 and name[name.size - 1].is_one_of("for add") { name.pop() }
  if is_price_first {
    var words = tail.take_name()
    if is_last { words.append(tail.take_line_end()) }
    extra.description = tail.remarks
    read_name(edit extra, name + without_fillers(words))
  } else {
    marks = if is_last { tail.take_line_end() } else { tail.take_until_next_extra() }
    extra.description = tail.remarks
    read_name(edit extra, name)
    mark_after_price(edit extra, marks)
  }

  extra.name = extra.name.trim_prefix("or ").trim_prefix("+")
  (extra, tokens.size - tail.rest.size)
}

// What's still to be read after an extra's price, and the remarks that were found on the way.
type Tail { rest: [Token], remarks: Text = "" }

// Takes any remarks in brackets that come next, and gives the token after them.
fn Tail.past_remarks(edit self) -> Token? {
  while remark_length(@rest) is some(length) {
    start = @rest.find_where(other => other.kind is :open) else panic("a remark has a bracket")
    append(edit @remarks, ", ", prose(@rest[start..length]))
    @rest = @rest[length..]
  }

  @rest.first()
}

// Takes a name that follows its price, up to a comma or a closing bracket.
fn Tail.take_name(edit self) -> List<Token> {
  var words = List<Token>()
  while @past_remarks() is some(token) {
    @rest = @rest[1..]
    if token.kind is :comma | :close { break }
    words.push(token)
  }

  words
}

// Takes what's left of an extra that another follows, and returns the symbols in that.
fn Tail.take_until_next_extra(edit self) -> List<Token> {
  var marks = List<Token>()
  while @past_remarks() is some(token) {
    if token.kind is :symbols(_) {
      marks.push(token)
    } else if not token.is_one_of(fillers) {
      break
    }

    @rest = @rest[1..]
  }

  marks
}

// Takes all that follows a line's last extra, and returns the symbols that come before any words.
// The words are a remark.
fn Tail.take_line_end(edit self) -> List<Token> {
  var marks = List<Token>()
  while @past_remarks() is not none {
    next = leading_marks(@rest, false)
    if next.is_empty() and starts_remark(@rest) {
      append(edit @remarks, ", ", after_price(without_stray_brackets(@rest)))
      @rest = @rest[@rest.size..]
    } else {
      marks.extend(as_symbols(next))
      @rest = @rest[max(next.size, 1)..]
    }
  }

  marks
}

// The tokens without their brackets and plus signs. The words on each side of one stay apart.
fn name_words(tokens: [Token]) -> List<Token> {
  var words = List<Token>()
  for at, token in tokens {
    if token.text == "+" or token.kind is :open | :close { continue }
    is_run_on = at > 0 and token.kind is :word and tokens[at - 1].kind is :open | :close
    words.push(if is_run_on { Token { ..token, gap: :space } } else { token })
  }

  words
}

// Whether the tokens after the last price say something from their very start. "Each" and a lone
// "only" don't, but "only on weekends" does.
fn starts_remark(tokens: [Token]) -> Bool {
  first = tokens[0]
  if first.kind is :slash { return true }
  if first.is_separator() or first.kind is :close or first.is_one_of("each extra more") {
    return false
  }

  not first.is_one_of(fillers) or without_fillers(tokens).first()?.kind is some(:word)
}

// Drops a bracket that was opened before these tokens, as in "($2 per slice)".
fn without_stray_brackets(tokens: [Token]) -> List<Token> {
  var kept = List<Token>(), depth = 0
  for token in tokens {
    if token.kind is :close and depth == 0 { continue }
    if token.kind is :open { depth += 1 }
    if token.kind is :close { depth -= 1 }
    kept.push(token)
  }

  kept
}

fn without_fillers(tokens: [Token]) -> [Token] {
  tokens[(tokens.find_where(token => not token.is_one_of(fillers)) else tokens.size)..]
}

// Takes the extras out of a line that's about something else, as in "Burger 12 (add bacon 2)".
pub fn split_off_extras(tokens: [Token]) -> (List<Token>, List<Fields>) {
  for from in 1..tokens.size {
    if not starts_extras(tokens, from) { continue }
    to = end_of_extras(tokens, from)
    extras = read_extras(tokens[from..to])
    if extras.is_empty() or extras.any(extra => extra.price == "") { continue }

    brackets = if tokens[from - 1].kind is :open { 1 } else { 0 }
    rest = tokens[..from - brackets] + tokens[min(to + brackets, tokens.size)..]

    // A dish's own words may go on after its extra, as in "Burger - add ham 2, with fries ... 12".
    last = tokens[..to].find_last_where(token => token.is_price()) else from
    is_interrupted = tokens.get(to)?.gap == :leader and tokens[last + 1].is_separator()
    if is_interrupted and extras[extras.size - 1].description != "" { continue }

    // The only price in "Hero - sub roll, ham and cheese 12" is the dish's.
    names = extras.map(extra => without_letters(extra.name))
    is_wordy = names.any(name => name.has(',') or name.words().list().size > 4)

    // So is the one in "Duck (+3)", if the owner makes that a dish.
    is_nameless = extras[0].name == ""
    if not (is_wordy or is_nameless) or find_run(rest) is not none { return (rest, extras) }
  }

  (tokens, [])
}

// Extras end at their closing bracket, or at the dotted line that leads to the dish's own price.
fn end_of_extras(tokens: [Token], from: Size) -> Size {
  rest = tokens[from..]
  if tokens[from - 1].kind is :open {
    return from + (bracket_length(tokens[from - 1..]).map(length => length - 2) else rest.size)
  }

  if find_run(tokens[..from]) is not none { return tokens.size }
  from + (rest.find_where(token => token.gap == :leader) else rest.size)
}

fn starts_extras(tokens: [Token], at: Size) -> Bool {
  before = tokens[at - 1]
  starts_clause =
    before.is_separator() or before.kind is :open or before.is_price() or before.text.ends_with(".")
  if not (starts_clause or tokens[at].is_apart()) { return false }
  if tokens[at].is_one_of(verbs) { return true }

  // The number that starts "12. Shrimp +2" isn't a dish of its own.
  is_numbered = at == 1 and before.is_bare_number()
  if is_numbered or not tokens[at..].any(token => token.is_surcharge()) { return false }
  rest = take_name_remarks(tokens[at..]).0
  end = rest.find_where(
    token => token.is_separator() or token.kind is :close or token.gap == :leader
  )
  rest[..(end else rest.size)].any(token => token.is_surcharge())
}
