// Follows each word, price and symbol of a jumble to the page, or to something that the last step
// names.
import ./conversion { menu_of, typed_legend }
import ./draft { Correction, Draft }
import ./following { retype }
import ./helpers { words_in }
import ./output/money { Money }
import ./output/page { page_of }
import ./reading/outline { Outline }
import ./reading/roles { Role }
import ./rules/card { Card }

// The page's words, and the fields that the last step says are left off it.
fn told(draft: Draft) -> (Text, Text) {
  outline = draft.outline()
  menu = menu_of(outline, draft)
  card = publish(menu, typed_legend(outline, menu), Raise {})
  page = page_of(card, :garden, Money { currency: :plain }).into_text()
  (
    words_in(page).lower_ascii(),
    (named(outline, menu) + dashed_sizes(card)).join(" ").lower_ascii(),
  )
}

// A dash for a price is her way to say that a dish doesn't come in that size.
fn dashed_sizes(card: Card) -> List<Text> {
  offers = card.courses.flat_map(course => course.listings()).flat_map(listing => listing.offers)
  offers.filter(offer => offer.now == :not_offered).map(offer => offer.size)
}

fn named(outline: Outline, menu: Menu) -> List<Text> {
  off = left_off(menu)
  var texts = List<Text>()
  for entry in outline.entries {
    if off.has(entry.spot) { texts.push("{entry.fields}") }
    section = menu.sections.first_where(it => it.heading.spot == entry.spot) else continue

    // A held dish takes with it the price and the sizes that it would have had from its section.
    held = held_dishes(section)
    if has_unused_price(section) or held.any(dish => dish.item.asking is :blank) {
      texts.push(entry.fields.price)
    }

    if has_unused_sizes(section) or held.any(dish => dish.item.sizes.is_empty()) {
      texts.push(entry.fields.sizes)
    }
  }

  texts
}

// Each # becomes a price, each @ a word and each ! a symbol, that's nowhere else in the menu.
const pieces: List<Text> = [
  " Z@", " #", " z@", " ....", " $#", "/#", " Z@", " +#", " add", " all", " (", ")", ",", " #",
  " ZZZ@", " served", " for", " each", " sm", " lg", " oz", " GF", " MP", "/", " -", ":", " =",
  " (V)", "*", ".", "  ", "\t", " extra", " per", " to", " or", " 11am", " z@", "!", " !", " (!)",
  " NOT", " can be made", " (NOT GF, !)", " .... #", ",-", " min 2", " (3 per order)",
]

type Picks = List<u8> where it.size <= 9

data Jumbled { picks: Picks, is_set_apart: Bool, role: Role? }

type Jumble = List<Jumbled> where it.size <= 8

// The line, and the prices, words and symbols in it that mustn't be lost.
fn Jumbled.typed(self, number: Int) -> (Text, List<Text>) {
  var text = "", tracers = List<Text>()
  for at, pick in @picks {
    piece = pieces[pick % pieces.size]
    (price, word) = ("{100 + 10 * number + at}.25", "q{Char(u8(97 + number))}{Char(u8(97 + at))}")
    if piece.has('#') { tracers.push(price) }
    if piece.has('@') { tracers.push(word) }
    symbol = "{Char(0x2660 + 9 * number + at)}"
    if piece.has('!') { tracers.push(symbol) }
    cased = if piece.contains("ZZZ") { word.upper_ascii() } else { word }
    text.add(piece.replace("#", price).replace("@", cased).replace("!", symbol))
  }

  (text.trim_prefix(" "), tracers)
}

test "every word, price and symbol is on the page, named as left off, or left out by choice" (
  jumble: Jumble,
) {
  start = each("", "Joe's\n\nSOUPS\n", "SOUPS\nPho\n", "SOUPS (cup/bowl) all 5/8\nPho\n")
  var text: Text = start, roles = Map<Int, Role>(), kept = List<Text>(), left_out = List<Text>()
  for number, line in jumble {
    if line.is_set_apart { text.add("\n") }
    (typed, tracers) = line.typed(number)
    text.add("{typed}\n")
    if line.role is some(role) { roles[text.bytes.count(c => c == '\n')] = role }
    if line.role == :skip { left_out.extend(tracers) } else { kept.extend(tracers) }
  }

  var draft = Draft { roles }
  retype(edit draft, text)
  (page, off) = told(draft)
  expect kept.filter(tracer => not page.contains(tracer) and not off.contains(tracer)) == []
  expect left_out.filter(tracer => page.contains(tracer)) == []
}

test "a dish keeps the symbols at the ends of its line, even those that could be ornaments" {
  (first, last) = (each("", "*", "* ", "**", "★ ", "# "), each("", "*", " **", " ★", " #"))
  line = "{first}Tartare{each(" ..... 14", " $14", "")}{last}"
  var draft = Draft { roles: Map.of([2], id => (id, Role.dish)) }
  retype(edit draft, "GRILL all 9\n{line}")
  page = told(draft).0.words().list()
  expect [first.trim(), last.trim()].all(symbol => symbol == "" or page.has(symbol))
}

test "wherever a label's symbol is shown as typed, the page has its meaning at the foot" {
  field = each(Field.name, Field.description, Field.sizes)
  spot = each(Spot { line: 1 }, Spot { line: 2 }, Spot { line: 2, part: 1 })
  var draft = Draft {}
  retype(edit draft, "SOUPS\nPho ... 5/8 (add egg 1/2)\n\nSALADS\nLarb† ... 9\n\n† = has nuts")
  draft.correct(Correction { spot: Spot { line: 1 }, field: :sizes, was: "", now: "Cup / Bowl" })
  entry =
    draft.outline().entries.first_where(it => it.spot == spot) else panic("the spot is on the menu")
  expect not told(draft).0.contains("†")
  draft.correct(Correction { spot, field, was: entry.fields.get(field), now: "Plain / Satay†" })
  expect told(draft).0.ends_with("† has nuts")
}

test "no word, price or symbol is lost after a name with a choice and a sign from the key" (
  jumble: Jumble,
) {
  var text = "SOUPS all £5\nPho\n", kept = List<Text>()
  for number, line in jumble {
    (typed, tracers) = line.typed(number)
    sign = ["~", "°", "⁴", "∆", "!", "&", "%", "?"][number]
    text.add("Beef or Tofu{sign} {typed}\n")
    kept.extend(tracers)
  }

  var draft = Draft {}
  retype(edit draft, "{text}\n~ = a, ° = b, ⁴ = c, ∆ = d, ! = e, & = f, % = g, ? = h")
  (page, off) = told(draft)
  expect kept.filter(tracer => not page.contains(tracer) and not off.contains(tracer)) == []
}
