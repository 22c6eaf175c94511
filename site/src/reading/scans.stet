// What can be seen of each typed line, before anything is decided about what it's for.
import unicode
import ./counts { mark_sure_counts }
import ./denials { drop_denials }
import ./dishes { is_shouted, read_dish }
import ./extras { is_extras_line, split_off_extras }
import ./fields { Fields }
import ./headings { read_heading, read_note, undecorated }
import ./notation { Notation, notation_of }
import ./roles { Role }
import ./sizes { size_length }
import ./surcharges { mark_surcharge }
import ./symbols { without_letters }
import ./times { has_clock_time, join_times }
import ./tokens { Origin, Token, is_space, text_of, tokens_of }

// A line keeps its id while the lines around it are edited. Ids start at 1.
pub data Line { key id: Int, text: Text }

pub fn texts_of(lines: [Line]) -> List<Text> { lines.map(line => line.text) }

pub data Scan {
  line: Line,
  notation: Notation,
  tokens: List<Token>,
  indent: Size,
  // How many blank lines are above it, beyond those that are above every line.
  space_above: Size,
  // Whether it has ornaments at its ends, or a rule under it.
  is_decorated: Bool,
  // The ornaments that would be symbols on a dish, as in "*Tartare*".
  end_symbols: Text,
  // Whether it has a clock time and no price. Then each time or span of times is one token.
  is_hours: Bool,
  // The line as it would be read if it were a dish, and if it were a heading.
  dish: Fields,
  heading: Fields,
}

// Scans each line that has something on it. The roles that the owner has `chosen` may say which
// lines are the key.
pub fn scan_lines(lines: [Line], chosen: Map<Int, Role> = Map()) -> List<Scan> {
  notation = notation_of(lines, chosen)
  var scans = List<Scan>(), blanks: Size = 0
  for at, line in lines {
    var scan = scan_line(line, notation) else {
      blanks += 1
      continue
    }

    // A rule under a dish only parts it from what follows.
    is_underlined =
      (blanks > 0 or at == 0) and lines.get(at + 1) is some(next) and is_rule(next.text)
    if is_underlined { scan.is_decorated = true }
    scan.space_above = blanks
    scans.push(scan)
    blanks = 0
  }

  ignore_double_spacing(edit scans)
  scans
}

pub fn scan_line(line: Line, notation: Notation) -> Scan? {
  inside = undecorated(line.text)
  text = inside else line.text
  start = Origin { line: line.id, at: line.text.cut_text(text).0.size }
  var tokens = tokens_of(text, notation, start: start)
  if tokens.is_empty() { return none }
  mark_sure_counts(edit tokens)
  mark_surcharge(edit tokens)
  hours = as_hours(tokens)
  is_hours = hours is not none
  if hours is some(joined) { tokens = joined }
  words = split_off_extras(tokens).0
  end_symbols = if inside is some(middle) {
    symbols_around(middle, line.text, notation)
  } else {
    ""
  }

  is_marked_dish =
    end_symbols != "" and tokens.any(token => token.gap == :leader and token.is_price())
  Scan {
    line,
    notation,
    tokens,
    indent: unicode.split_prefix_where(line.text, is_space).0.size,
    space_above: 0,
    is_decorated: inside is not none and not is_marked_dish,
    end_symbols,
    is_hours,
    dish: as_clue(read_dish(words), words),
    heading: as_clue(read_heading(words), words),
  }
}

// The symbols that stay in "Chicken or Tofu (V, GF)" and "Cake NOT GF" don't make either any less
// like a name. The `fields` were read from `tokens`.
pub fn as_clue(take fields: Fields, tokens: [Token]) -> Fields {
  drop_denials(edit fields, tokens)
  fields.name = without_letters(fields.name)
  fields
}

fn symbols_around(middle: Str, line: Str, notation: Notation) -> Text {
  (start, end) = line.cut_text(middle)
  ends = tokens_of("{start} {end else ""}", notation)
  text_of(ends.filter(token => token.kind is :symbols(_)))
}

// The tokens with their times joined, if there's a clock time among them and then no price.
fn as_hours(tokens: [Token]) -> List<Token>? {
  if not has_clock_time(tokens) { return none }
  joined = join_times(tokens)
  words = split_off_extras(joined).0
  has_price = [read_dish(words), read_heading(words), read_note(words)].any(it => it.price != "")
  if has_price or is_extras_line(joined) { none } else { joined }
}

fn is_rule(text: Str) -> Bool { undecorated(text) == "" and not text.is_blank() }

// Text that's copied from a word processor often has a blank line after every line.
fn ignore_double_spacing(edit scans: [Scan]) {
  if scans.size < 6 { return }
  least = scans[1..].map(scan => scan.space_above).min() else 0
  for edit scan in scans[1..] { scan.space_above -= least }
}

pub fn Scan.is_set_apart(self) -> Bool { @space_above > 0 }

pub fn Scan.has_price(self) -> Bool { @dish.price != "" }

pub fn Scan.has_leader(self) -> Bool { @tokens.any(token => token.gap == :leader) }

pub fn Scan.has_full_stop(self) -> Bool { @tokens[@tokens.size - 1].text.ends_with(".") }

// Whether it has a price that couldn't be a year, an hour or a house number.
pub fn Scan.has_sure_price(self) -> Bool {
  @has_price()
    and (@has_leader()
      or @tokens.any(
        token => token.is_price() and (token.is_apart() or not token.is_bare_number())
      ))
}

pub fn Scan.is_only_prices(self) -> Bool { @has_price() and @dish.name == "" }

pub fn Scan.is_only_denial(self) -> Bool {
  @tokens.filter(token => token.kind is not :open | :close) is [only] and only.is_denial()
}

pub fn Scan.is_priced_size(self) -> Bool {
  name = tokens_of(@dish.name)
  @has_price() and not name.is_empty() and size_length(name) == name.size
}

pub fn Scan.starts_in_lowercase(self) -> Bool {
  @tokens[0].is_lowercase() or @tokens[0].kind is :open
}

pub fn Scan.is_shouted(self) -> Bool { is_shouted(@dish.name) }

// "BBQ Pork" is in ordinary case, and "12oz RIBEYE" isn't.
pub fn Scan.is_in_ordinary_case(self) -> Bool {
  letters = @dish.name.char_list()
  2 * letters.count(unicode.is_lower) >= max(letters.count(unicode.is_upper), 1)
}

// A name as short as "BLT" or "PB&J" may be in capitals on any menu.
pub fn Scan.could_be_initials(self) -> Bool {
  is_shouted(@heading.name) and @heading.name.char_list().count(unicode.is_upper) <= 3
}

// Whether the line starts with a few words that could be a name, and not a sentence or a list.
pub fn Scan.is_like_name(self) -> Bool {
  name = @dish.name
  size = @count_words(name)
  is_list = name.has(',') or @tokens.get(size)?.kind is some(:comma)
  ends_sentence = not @has_price() and name.ends_with(".") or name.ends_with("!")
  name != ""
    and size <= (if @is_in_title_case() { 6 } else { 4 })
    and not is_list
    and not ends_sentence
}

// How many words a name on this line has. A span of times such as "4 PM - 6 PM" is one.
pub fn Scan.count_words(self, name: Str) -> Int {
  times = if @is_hours { @tokens.filter(token => name.contains(token.text)) } else { [] }
  name.words().list().size - times.sum(token => token.text.bytes.count(c => c == ' '))
}

// Whether all of the name's longer words have capitals.
pub fn Scan.is_in_title_case(self) -> Bool {
  not @starts_in_lowercase() and @dish.name.words().all(word => {
    word.size <= 3 or word == "with" or not word.first_chars(1).chars.any(unicode.is_lower)
  })
}
