// Finds names such as "Combo 1" and "Combo 2", whose numbers would otherwise be read as prices.
import ./dishes { read_dish }
import ./headings { read_heading }
import ./roles { Role }
import ./scans { Scan, as_clue }
import ./symbols { is_mark }
import ./tokens { Token, text_of }

// The position of a whole number that's the line's price, and has only a name before it and symbols
// after it.
fn final_number(scan: Scan) -> Size? {
  if scan.dish.name == "" or scan.dish.description != "" or scan.has_leader() { return none }
  at = try scan.tokens.find_last_where(token => not (is_mark(token) or token.is_separator()))
  if scan.tokens[at].is_bare_number() and scan.tokens[at].text == scan.dish.price {
    at
  } else {
    none
  }
}

// What comes before that number.
fn stem_of(scan: Scan) -> Text? { text_of(scan.tokens[..try final_number(scan)]).lower_ascii() }

// The positions of the dishes that differ from another in their section only in a final number. One
// that's left out still counts.
pub fn numbered_dishes(scans: [Scan], roles: [Role]) -> List<Size> {
  var groups = Map<(Int, Text), List<Size>>(), section = 0
  for at, scan in scans {
    if roles[at] == :heading { section += 1 }
    if roles[at] is :dish | :skip and stem_of(scan) is some(stem) {
      groups.get_or_insert((section, stem), []).push(at)
    }
  }

  groups.values()
    .filter(group => group.any(at => scans[at].dish.price != scans[group[0]].dish.price))
    .flat_map(group => group)
}

// While its number is taken for a price, "Lunch 2" may be guessed to be a size or a heading.
pub fn could_be_numbered_dish(scans: [Scan], at: Size, guess: Role) -> Bool {
  if guess is not :heading | :sizes { return false }
  stem = stem_of(scans[at]) else return false
  if guess == :heading { return not scans[at].is_set_apart() }
  [at - 1, at + 1].any(beside => scans.get(beside) is some(other) and stem_of(other) == stem)
}

// The scans, with the final numbers of the `numbered` ones as words of their names.
pub fn with_numbers_in_names(take scans: List<Scan>, numbered: [Size]) -> List<Scan> {
  for at in numbered {
    edit scan = scans[at]
    to = 1 + (final_number(scan) else panic("it ends in a number"))

    // The dash in "Combo - 1" doesn't end the name.
    from = (scan.tokens[..to - 1].find_last_where(token => not token.is_separator()) else 0) + 1
    number = Token {
      text: text_of(scan.tokens[from..to]),
      kind: :word,
      gap: if scan.tokens[from].gap == :joined { :joined } else { :space },
      is_in_name: true,
    }

    scan.tokens = scan.tokens[..from] + [number] + scan.tokens[to..]
    (scan.dish, scan.heading) = (
      as_clue(read_dish(scan.tokens), scan.tokens),
      as_clue(read_heading(scan.tokens), scan.tokens),
    )
  }

  scans
}
