// Recognizes the names of sizes, such as "Small", "lg.", "12 oz" and 14".
import unicode
import ./tokens { Token, starts_with_digit, text_of, tokens_of, trimmed }

const size_words = """
  s sm sml small m md med medium l lg lrg large xl x-large reg regular mini jumbo half full whole
  cup bowl pot glass gl bottle btl carafe pitcher pint pt quart qt lunch dinner single double triple
  slice pie personal individual family tray kids
  """

const units = `oz pc pcs piece pieces scoop scoops in inch cm ml cl l lb " ” ''`

// How many tokens at the start of `tokens` name a size, or 0 if they don't.
pub fn size_length(tokens: [Token]) -> Size {
  match tokens {
    [Token { kind: :open, .. }, inside, Token { kind: :close, .. }, ..]
      if inside.is_bare_number() or is_size(inside) => 3
    [count, unit, ..] if count.is_bare_number() and is_unit(unit) => 2
    [first, second, ..] if is_size(first) and second.is_one_of("order tray pan rack dozen") => 2
    [first, second, ..]
      if first.is_one_of(size_words) and is_measure(second) and not second.is_apart() => 2
    [first, ..] if is_size(first) => 1
    else => 0
  }
}

// In "S 9 L 13", the L isn't nine liters.
pub fn is_unit(token: Token) -> Bool { token.is_one_of(units) and not token.is_one_of("l") }

pub fn is_size_word(word: Str) -> Bool {
  size_words.words().any(other => other.equals_no_case_ascii(word))
}

pub fn is_size(token: Token) -> Bool { token.is_one_of(size_words) or is_measure(token) }

fn is_measure(token: Token) -> Bool {
  unit = token.text.trim_start_chars(ascii_set("0123456789.")).lower_ascii()
  starts_with_digit(token.text) and units.words().any(other => other == unit)
}

// A size's name as it's shown, without brackets and with a capital.
pub fn size_name(tokens: [Token]) -> Text {
  capitalized(text_of(trimmed(tokens)).trim_chars(ascii_set("()[] ")))
}

pub fn capitalized(text: Str) -> Text {
  first = text.first_chars(1)
  "{unicode.upper(first)}{text[first.size..]}"
}

// The sizes in "Small / Large" or "cup or bowl", if that's all there is and there are several.
pub fn known_sizes(tokens: [Token]) -> List<Text>? {
  var sizes = List<Text>(), rest = tokens
  while rest.first() is some(first) {
    length = size_length(rest)
    if length > 0 {
      sizes.push(size_name(rest[..length]))
    } else if not (first.is_separator() or first.is_one_of("or") or first.kind is :open | :close) {
      return none
    }

    rest = rest[max(length, 1)..]
  }

  if sizes.size >= 2 { sizes } else { none }
}

// The sizes in a field that's meant for them, where any names will do.
pub fn read_sizes(text: Str) -> List<Text> {
  if not text.has('/') and known_sizes(tokens_of(text)) is some(sizes) { return sizes }
  var names = List<Text>(), start: Size = 0
  for at in 0..=text.size {
    if at < text.size and not parts_sizes(text, at) { continue }
    name = unicode.trim(text[start..at])
    if name != "" { names.push(capitalized(name)) }
    start = at + 1
  }

  names
}

// The slash in "1/2 rack / Full rack" is a fraction's.
fn parts_sizes(text: Str, at: Size) -> Bool {
  is_between_digits = at > 0 and text[at - 1].is_digit() and text.get(at + 1)?.is_digit() == true
  text[at] is '/' | ',' | '|' and not (is_between_digits and text.contains(" / "))
}

test "sizes are recognized only if all of them are known" {
  expect known_sizes(tokens_of("(cup or bowl)")) == some(["Cup", "Bowl"])
  expect known_sizes(tokens_of(`10"   14 inch  half tray`)) == some([`10"`, "14 inch", "Half tray"])
  expect known_sizes(tokens_of("Small Plates")) is none
  expect known_sizes(tokens_of(`Small 12" / Large 16"`)) == some([`Small 12"`, `Large 16"`])
  expect known_sizes(tokens_of("Lunch")) is none
}

test "a field of sizes takes any names" {
  expect read_sizes("tofu/ shrimp, crab /") == ["Tofu", "Shrimp", "Crab"]
  expect read_sizes("1/2 rack / full rack") == ["1/2 rack", "Full rack"]
  expect read_sizes("Small / Large/XL") == ["Small", "Large", "XL"]
  expect read_sizes("sm lg") == ["Sm", "Lg"]
  expect read_sizes(" ").is_empty()
}
