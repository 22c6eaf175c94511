// Which symbols mark a dish, and which stay among its words.
import ../conversion { card_for }
import ../helpers { listed, pick, read, shown, typed }

test "a symbol at each end of a dish's line, or a # in the key, isn't taken for an ornament" {
  menu = "GRILL\nPork# ... 9\n*Tartare ... 14*\n★ Dal ... 9 ★\n\n* = raw\n# = has nuts\n★ = vegan"
  expect listed(menu) == ["Pork, 9 [Has nuts]", "Tartare, 14 [Raw]", "Dal, 9 [Vegan]"]
}

test "a dish keeps its marks when a count comes first" {
  menu = """
    Spice Route

    STARTERS
    Satay (4 pcs)† ..... 8
    Samosa (2 pcs) (V) ..... 4.50
    Larb - chicken, or tofu (V) ..... 9

    † = contains peanuts
    (V) = vegan
    """
  expect listed(menu) == [
    "Satay, 8 [Contains peanuts] - 4 pcs",
    "Samosa, 4.50 [Vegan] - 2 pcs",
    "Larb, 9 - chicken, or tofu (V)",
  ]
}

test "a dish isn't marked by a symbol that's about a part of it, or about what can be asked for" {
  menu = """
    Joe's

    PASTA (GF) on request
    Gumbo - GF noodles, wheat roux ... 9
    Lentil ... 9 (V) with tofu
    Penne GF (on request) ... 9
    Soba can be made (GF) ... 9
    Oysters* on the half shell ... 9
    Pizza
    Small (GF) 12
    Large 16

    GF = gluten free   V = vegan   * = raw
    """
  expect shown(menu) == [
    "# PASTA - (GF) on request",
    "Gumbo, 9 - GF noodles, wheat roux",
    "Lentil, 9 - (V) with tofu",
    "Penne, 9 - GF (on request)",
    "Soba, 9 - can be made (GF)",
    "Oysters, 9 [Raw] - on the half shell",
    "Pizza, Small 12, Large 16 - Small (GF)",
  ]
}

const prose: List<Text> = [
  "vegan", "gluten free", "spicy", "(V)", "*", "GF", "🌶️", "and", ",", "vegetarian",
]

test "nothing in a description becomes a dish's symbol" (picks: List<u8>) {
  words = picks.map(pick => prose[pick % prose.size]).join(" ")
  text = "SOUPS\nLarb - herbs {words} ... 9\nTom Yum ... 5\n  herbs {words}\n\n(V) = vegan"
  expect read(typed(text)).1.sections[0].dishes.map(dish => dish.item.symbols.size) == [0, 0]
}

// In each of these, the @ says something of less than the whole dish as it comes.
const symbol_remarks: List<Text> = [
  "@ noodles, shrimp", "@ Bread", "@ with tofu", "@ on request", "@ (optional)", "@ - by request",
  "not @", "can be made @", "ask for @",
]

const conditions: List<Text> = ["@ on request", "@ (optional)", "@, upon request", "can be made @"]

const remark_places: List<Text> = [
  "Gumbo! - _ ... 9", "Gumbo!: _ $9", "Gumbo! (_) ... 9", "Gumbo! ... 9 _", "Gumbo! $9 - _",
  "Gumbo!\t_\t9", "Gumbo (2 pcs)!, _ ... 9", "Gumbo! ... 9\n  herbs, _",
]

const places_after_name: List<Text> = [
  "Gumbo! _ ... 9",
  "SEAFOOD GUMBO! _ $9",
  "Gumbo (2)! _ ... 9",
]

test "a dish has the symbols on its name, and those in a remark stay there as typed" (
  picks: [u8; 3],
  has_own: Bool,
) {
  (patterns, wordings) = each((remark_places, symbol_remarks), (places_after_name, conditions))
  symbols = pick(["GF", "(V)", "(V) (GF)", "(GF)*", "V, GF", "🌱"], picks[0])
  remark = pick(wordings, picks[1]).replace("@", symbols)
  line = pick(patterns, picks[2]).replace("!", if has_own { "†" } else { "" }).replace("_", remark)
  [dish] = read(typed("SOUPS\n{line}")).1.sections[0].dishes[..] else panic("it's one dish")
  expect dish.item.symbols.join(" ") == if has_own { "†" } else { "" }
  expect dish.item.description.contains(symbols)
}

test "letters at the end of a name with a choice stay as typed, and are explained at the foot" {
  menu = """
    Lotus

    MAINS
    Chicken or Tofu (V) ..... 12
    Beef or Pork Satay† ..... 9
    Tofu Salad (V) ..... 8

    (V) = vegan
    † = contains nuts
    """
  expect listed(menu)
    == ["Chicken or Tofu (V), 12", "Beef or Pork Satay, 9 [Contains nuts]", "Tofu Salad, 8 [Vegan]"]
  expect card_for(menu).legend.map(mark => "{mark.symbol} {mark.meaning}") == ["V Vegan"]
}

// The _ is a name with its symbols.
const lines_with_names: List<Text> = [
  "_", "_ ..... 9", "_ 9", "_ - with rice $9", "_ stir fried ... 9", "_ with rice ... 9",
  "Pho\n  add _ 3", "Pho (add _ 3)", "Pho - add _ 3",
]

test "no letters after a choice mark anything, though signs do, and the line is read as without them" (
  picks: [u8; 4],
  has_sign: Bool,
) {
  name =
    pick(["Beef or Tofu", "BEEF OR TOFU", "Green Curry Beef or Tofu", "Beef Or Tofu (2)"], picks[0])
  letters = pick(["(V)", "[vg]", "GF", "V, GF", "(V, GF)", "(V) (GF)", "GF*", "N"], picks[1])
  (line, sign) = (pick(lines_with_names, picks[2]), if has_sign { "†" } else { "" })
  menu = "Lotus\n\nMAINS - all 7\nRice\n{line}\n\nN = has nuts"
  plain = read(typed(menu.replace("_", "{name}{sign}"))).1.items()

  // "GF† stir fried" is a remark on any dish, as "GF noodles" is, so there the sign goes first.
  is_remark = (line.starts_with("_ stir") or line.starts_with("_ with")) and letters[0] is 'A'..='Z'
  order = pick(["! @", if is_remark { "! @" } else { " @!" }, "!  @"], picks[3])
  typed_name = "{name}{order.replace("!", sign)}"
  items = read(typed(menu.replace("_", typed_name.replace("@", letters)))).1.items()

  expect items.map(it => (it.spot, it.symbols, it.asking))
    == plain.map(it => (it.spot, it.symbols, it.asking))

  // A comma is dropped where a remark is parted from the name.
  expect items.any(item => {
    "{item.name} {item.description}".contains(letters)
      or (is_remark and "{item.name}, {item.description}".contains(letters))
  })
}

test "a name has a choice only by the word or, and then just the letters that follow it stay" {
  (line, meant) = each(
    ("Orange Pork (V) ... 9", "Orange Pork, 9 [Vegan]"),
    ("Tofu (V) - rice or noodles ... 9", "Tofu, 9 [Vegan] - rice or noodles"),
    ("(V) Rice or Noodles ... 9", "Rice or Noodles, 9 [Vegan]"),
    ("Rice or Noodles ... 9 (V)", "Rice or Noodles, 9 [Vegan]"),
    ("Beef or Tofu (V, †) ... 9", "Beef or Tofu (V, †), 9 [Has nuts]"),
    ("Beef or Tofu (4 pcs) (V)† ... 9", "Beef or Tofu (V), 9 [Has nuts] - 4 pcs"),
    ("Pho ... 9\nAdd ham 4 or tofu (V) 3", "Add tofu, 3 [Vegan]"),
    ("Pho ... 9\nAdd ham or tofu (2) V, GF 3", "Add ham or tofu V, GF, 3 - 2"),
    ("Pho ... 9\nAdd rice or noodles 3 (V)", "Add rice or noodles, 3 [Vegan]"),
  )
  expect listed("Lotus\n\nMAINS\n{line}\n\n(V) = vegan\n† = has nuts").last() == meant
}
