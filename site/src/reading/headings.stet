// Reads headings and notes, which may give a price or sizes for a whole section, as in
// "CURRIES - all 14.50, served with rice" and "Soups (cup/bowl)".
import unicode
import ./counts { is_count_after_all }
import ./dishes { prose, read_name }
import ./fields { Fields }
import ./prices { Run, is_dotted_price, plain_runs, run_at }
import ./sizes { capitalized, known_sizes, read_sizes, size_length }
import ./symbols { is_hedged }
import ./times { has_clock_time, is_weekday }
import ./tokens { Token, is_space, text_of, trimmed }

pub const sharing_words = "all each every everything"
pub const serving_words = "served comes come includes"

// A price before one of these words isn't what the dishes cost.
const surcharge_words = "extra more off minimum min fee charge corkage deposit"

const ornaments = "=-_~*#★•·—"

// The words in "=== SOUPS ===" or "## Soups", if the line is decorated in some such way.
pub fn undecorated(line: Str) -> Str? {
  text = unicode.trim_where(line, is_space)
  inside = unicode.trim_where(text, c => is_space(c) or ornaments.chars.any(other => other == c))
  ornament = text.first_chars(1)
  is_framed = ornaments.contains(ornament) and text.ends_with(ornament)
  is_markdown = text.starts_with("##") or (text.starts_with("# ") and not text.starts_with("# ="))
  if is_framed or is_markdown { inside } else { none }
}

pub fn read_heading(tokens: [Token]) -> Fields {
  var size = min(1, tokens.size)
  while size < tokens.size and not starts_remarks(tokens, size) { size += 1 }

  var heading = read_remarks(tokens, size)
  read_name(edit heading, tokens[..size])
  heading.name = heading.name.trim_suffix(" by the")
  heading
}

fn starts_remarks(tokens: [Token], at: Size) -> Bool {
  token = tokens[at]
  is_remark = token.is_one_of(serving_words)
    or (token.is_one_of(sharing_words) and tokens.get(at + 1)?.is_one_of("day") != true)
  match token.kind {
    _ if is_hedged(tokens[at..]) => true
    :symbols(_) => false
    // "MON - FRI 11AM-3PM" is all one name.
    :dash if is_weekday(tokens[at - 1]) and has_clock_time(tokens) => false
    :dash | :colon | :open => true
    else =>
      token.is_apart() or is_remark or run_at(tokens, at) is not none or lists_sizes(tokens[at..])
  }
}

// Whether `tokens` start with sizes that have slashes between them. "Lunch Bowl" is just a name.
fn lists_sizes(tokens: [Token]) -> Bool {
  clause = clauses(tokens).first() else return false
  var size: Size = 0
  while size < clause.size and (not clause[size].is_price() or size_length(clause[size..]) == 2) {
    size += 1
  }

  first = if clause[0].is_price() { 2 } else { 1 }
  clause.get(first)?.kind is some(:slash) and known_sizes(clause[..size]) is not none
}

// Reads a line under a heading. Only one that's about all the dishes can set their price, so
// "Corkage: $15" doesn't.
pub fn read_note(tokens: [Token]) -> Fields {
  clause = clauses(tokens).first() else return Fields {}
  first = clause[0]
  is_about_all = first.is_one_of(sharing_words) or first.is_one_of(serving_words)
  if is_about_all or first.is_price() or run_at(tokens, 0) is not none or is_size_list(clause) {
    return read_remarks(tokens, 0)
  }

  plain_note(tokens)
}

pub fn plain_note(tokens: [Token]) -> Fields { Fields { description: capitalized(prose(tokens)) } }

// Reads a line from `start` on. The price is taken out of the note, where a raise would leave it
// out of date.
fn read_remarks(line: [Token], start: Size) -> Fields {
  tokens = line[start..]
  var remarks = Fields {}, parts = clauses(tokens)
  if shared_price(line, start) is some(run) {
    remarks = run.fields(line)
    parts = clauses(line[start..run.from]) + clauses(line[run.to..])
    parts.retain(part => not only_leads_to_price(part))
  }

  if remarks.sizes == "" and parts.find_where(part => is_size_list(part)) is some(at) {
    list = parts.remove(at)
    remarks.sizes = (known_sizes(list) else read_sizes(text_of(list))).join(" / ")
  }

  is_untouched = remarks.price == "" and remarks.sizes == ""
  note = if is_untouched { prose(tokens) } else { parts.map(part => text_of(part)).join(", ") }
  Fields { ..remarks, description: capitalized(note) }
}

fn shared_price(tokens: [Token], start: Size) -> Run? {
  for from in start..tokens.size {
    lead = tokens[max(start, clause_start(tokens, from))..from]
    run = shared_price_at(tokens, from, lead) else {
      // No later number takes the place of the one that a dotted line leads to.
      if is_dotted_price(tokens, from) { return none }
      continue
    }

    if tokens.get(run.to)?.is_one_of(surcharge_words) != true { return run }
  }

  none
}

// `lead` is what comes before `from` in its clause.
fn shared_price_at(tokens: [Token], from: Size, lead: [Token]) -> Run? {
  is_shared =
    lead.is_empty() or lead[0].is_one_of("{sharing_words} {serving_words}") or is_size_list(lead)
  is_added = tokens[from].has_plus_sign()
    or lead.any(word => word.is_surcharge() or word.is_one_of("add sub"))
  if not is_shared or is_added { return none }
  if run_at(tokens, from) is some(run) { return run }

  // In "all 14 with rice", nothing but a space follows the price.
  if lead.is_empty() or not only_leads_to_price(lead) { return none }
  plain_runs(tokens, from).last_where(run => not is_count_after_all(tokens, run.to - 1))
}

// Whether a clause such as "all curries are" says nothing once its price has gone.
fn only_leads_to_price(clause: [Token]) -> Bool {
  clause[0].is_one_of("{sharing_words} ea") and clause[1..].all(token => {
    token.is_one_of("are is only just for at") or token.text.lower_ascii().ends_with("s")
  })
}

// Whether a clause is of known sizes, or of a few short names with slashes between them.
pub fn is_size_list(clause: [Token]) -> Bool {
  if known_sizes(clause) is not none { return true }
  slashes = clause.count(token => token.kind is :slash)
  slashes > 0
    and clause.size == 2 * slashes + 1
    and not clause.any(token => token.is_price() or token.is_one_of("w"))
}

fn ends_clause(token: Token) -> Bool { token.kind is :dash | :comma | :colon | :open | :close }

fn clause_start(tokens: [Token], at: Size) -> Size {
  var start = at
  while start > 0 and not ends_clause(tokens[start - 1]) and not tokens[start].is_apart() {
    start -= 1
  }

  start
}

fn clauses(tokens: [Token]) -> List<List<Token>> {
  var parts: List<List<Token>> = [[]]
  for token in tokens {
    if ends_clause(token) or token.gap == :leader { parts.push([]) }
    if not ends_clause(token) { parts[parts.size - 1].push(token) }
  }

  parts.filter(part => not trimmed(part).is_empty())
}
