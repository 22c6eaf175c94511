import ../conversion { card_for, typed_legend }
import ../helpers { listed, pick, read, typed }
import ../rules/menu { Menu }
import ./dishes { read_symbols }

test "a dish that's said not to be gluten free isn't labeled so" {
  menu = """
    Lotus

    DESSERTS
    Cheesecake NOT GF ..... 5
    Tart Not GF ..... 5
    Torte no GF ..... 5
    Cake (NOT GF) ..... 5
    Waffle CAN BE MADE GF ..... 9
    Brownie GF ..... 4

    GF = gluten free
    """
  expect listed(menu) == [
    "Cheesecake NOT GF, 5",
    "Tart Not GF, 5",
    "Torte no GF, 5",
    "Cake (NOT GF), 5",
    "Waffle CAN BE MADE GF, 9",
    "Brownie, 4 [Gluten free]",
  ]

  (outline, dishes) = read(typed(menu))
  expect typed_legend(outline, dishes).map(mark => mark.symbol) == ["GF"]
}

const negations: List<Text> = [
  "not", "Not", "NOT", "no", "No", "NO", "non", "NON", "can be made", "Can Be Made", "CAN BE MADE",
]

const letters: List<Text> = ["GF", "gf", "V", "N", "GF*", "V, GF", "GF/DF"]

// The _ is the words, and the @ is the letters.
const denials: List<Text> = [
  "_ @", "_ (@)", "(_ @)", "[_ @]", "(_) @", "(_) (@)", "_: @", "_-(@)", "_  @",
]

// The _ is a denial, and the ! is a sign that marks what it follows.
const places: List<Text> = [
  "Cake! _ ..... 5",
  "LAVA CAKE! _ $5",
  "Cake! _",
  "Big Warm Chocolate Lava Cake! _",
  "Cake! - _ ..... 5",
  "Cake! (2 pcs) _ ..... 5",
  "Cake! ..... 5 _",
  "Cake! _ with cream ..... 5",
  "Cake or Pie! _ ..... 5",
  "Cake! ..... 5\n  _",
  "Cake!\n_\nPie ..... 5",
  "Cake ..... 5\n  add crumble! _ 1",
  "Cake ..... 5\n  add crumble! 1 _",
  "Cake ..... 5 (add crumble! _ 1)",
  "\nCAKES! _\nSponge ..... 5",
]

fn with_denial(place: Str, denial: Str, sign: Str) -> Menu {
  lines = place.replace("!", sign).replace("_", denial)
  read(typed("Lotus\n\nDESSERTS - all 4\nTart\n{lines}\n\nGF = gluten free\nN = has nuts")).1
}

fn words_of(text: Str) -> Text {
  text.split_in(ascii_set(" ()[]:,-/")).filter(word => word != "").join(" ").lower_ascii()
}

test "letters that are denied mark nothing and are shown, and all else is read as without them" (
  picks: [u8; 3],
  has_sign: Bool,
) {
  set_time_limit(120s)
  denial = pick(denials, picks[0])
    .replace("_", pick(negations, picks[1]))
    .replace("@", pick(letters, picks[2]))
  sign = if has_sign { "†" } else { "" }
  for place in places {
    (items, plain) =
      (with_denial(place, denial, sign).items(), with_denial(place, "", sign).items())
    expect items.map(it => (it.spot, it.symbols, it.asking))
      == plain.map(it => (it.spot, it.symbols, it.asking))
    expect items.any(it => [it.name, it.description].any(text => {
      words_of(text).contains(words_of(denial))
    }))
  }
}

test "the symbols beside a denial still mark the dish" {
  (line, symbols) = each(
    ("Cake (V) NOT GF ... 5", "V"),
    ("Cake NOT GF† ... 5", "†"),
    ("Cake (NOT GF) (V)† ... 5", "V †"),
    ("Cake (V, NOT GF, †) ... 5", "V †"),
    ("Cake ... 5 (V, NOT GF)", "V"),
    ("Cake ... 5 (NOT GF)†", "†"),
    ("Cake (2 pcs) (NOT GF)† ... 5", "†"),
    ("Cake NOT GF   (N) ... 5", "N"),
    ("Pinot GF ... 5", "GF"),
    ("No Bake Cake (GF) ... 5", "GF"),
  )
  cake = with_denial(line, "", "").sections[0].dishes[1].item
  expect cake.symbols.join(" ") == symbols
  expect "{cake.name} {cake.description}".contains("NOT GF") == line.contains("NOT GF")
}

test "a denial changes no other entry in the key, and no name's number" {
  menu = "Lotus\n\nMAINS - all 7\nCombo 1 (NOT GF)\nCombo 2* (V)\n\n* = not GF, V = vegan"
  expect listed(menu) == ["Combo 1 (NOT GF), 7", "Combo 2, 7 [Not GF] [Vegan]"]
}

test "a denial in a Symbols field is shown as typed, and isn't a label" {
  denial = each("not GF", "NOT (GF)", "(NOT GF)")
  expect read_symbols("† {denial}") == ["†", denial]
}

test "a denial covers its whole list, and what it denies is explained at the foot" {
  menu = """
    Lotus

    DESSERTS
    Cake NOT GF, DF or V ..... 5
    Tart cannot be made GF ..... 6
    Flan (V) (not GF) ..... 4

    GF = gluten free
    DF = dairy free
    V = vegan
    """
  expect listed(menu)
    == ["Cake NOT GF, DF or V, 5", "Tart cannot be made GF, 6", "Flan, 4 [Vegan] - not GF"]
  expect card_for(menu).legend.map(mark => mark.symbol) == ["GF", "DF", "V"]
}
