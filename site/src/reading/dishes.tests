import ../helpers { pick }

// A dish's name, symbols, description, prices and sizes, with a bar after each but the last.
fn parts(line: Str) -> Text {
  dish = read_dish(tokens_of(line))
  "{dish.name}|{dish.symbols}|{dish.description}|{dish.price}|{dish.sizes}"
}

test "a name is parted from its description" {
  for line in [
    "Pad Thai - noodles, egg ..... 9/13",
    "Pad Thai: noodles, egg 9/13",
    "Pad Thai (noodles, egg) 9/13",
    "Pad Thai, noodles, egg ... 9/13",
    "Pad Thai ..... 9/13 noodles, egg",
    "Pad Thai\t9\t13\tnoodles, egg",
    "Pad Thai (9/13) — noodles, egg",
  ] {
    expect parts(line) == "Pad Thai||noodles, egg|9/13|"
  }

  expect parts("PAD THAI noodles, egg 9") == "PAD THAI||noodles, egg|9|"
  expect parts("Ham, egg and chips 9") == "Ham, egg and chips|||9|"
  expect parts("Stir-Fry Wings (6) ... 9") == "Stir-Fry Wings (6)|||9|"
  expect parts("Lobster 24/lb") == "Lobster||per lb|24|"
  expect parts("Tea sm 3 lg 5") == "Tea|||3/5|Sm / Lg"
}

test "symbols by the name or the price are the dish's" {
  expect parts("*Larb† (V, GF) ..... 9 ^") == "Larb|* † V GF ^||9|"
  expect parts("Steak* and Eggs 9") == "Steak and Eggs|*||9|"
  expect parts("Larb** minced pork 9") == "Larb|**|minced pork|9|"
  expect parts("Satay (4 pcs)† on skewers 9") == "Satay|†|(4 pcs) on skewers|9|"
  expect parts("3. *Wonton ... 9") == "3. Wonton|*||9|"
  expect parts("Falafel V, GF ... 9") == "Falafel|V GF||9|"
  expect parts("Falafel ... 9 V") == "Falafel|V||9|"
}

test "words, and symbols among them, mark nothing" {
  expect parts("Vegan Roll - gluten free, spicy 9") == "Vegan Roll||gluten free, spicy|9|"
  expect parts("Curry - chicken, or tofu (V) ... 9") == "Curry||chicken, or tofu (V)|9|"
  expect parts("Pad Thai (GF) on request ... 9") == "Pad Thai||(GF) on request|9|"
  expect parts("Pad Thai ... 9 GF available") == "Pad Thai||GF available|9|"
  expect parts("Satay (4 pcs)† (GF) on request ... 9") == "Satay|†|(4 pcs) (GF) on request|9|"
  expect parts("Satay (4 pcs) - (V) with tofu ... 9") == "Satay||(4 pcs) - (V) with tofu|9|"
  expect parts("Satay (4 pcs)†, (V) with tofu ... 9") == "Satay|†|(4 pcs), (V) with tofu|9|"
  expect parts("Toast (2 pcs) GF bread ... 9") == "Toast||(2 pcs) GF bread|9|"
  expect parts("PAD THAI GF noodles, egg 9") == "PAD THAI||GF noodles, egg|9|"
  expect parts("THE BIG V beef, onion 9") == "THE BIG V||beef, onion|9|"
  expect parts("Steak Henry V ... 9") == "Steak Henry V|||9|"
}

test "symbols after a name's brackets are the dish's, and none in a description is" (
  picks: [u8; 5],
) {
  name = pick(["Satay", "Chicken Satay", "PAD THAI"], picks[0])
  remark = pick(
    ["(2)", "(4 pcs)", "[serves 2]", "(hot)", "(Half Order)", "(or tofu*)", "(6) (with rice)"],
    picks[1],
  )
  marks = pick(["†", " †", " (V)", "†**", " (V, GF) ^", " V, GF", " V", " 🌶️"], picks[2])
  about = pick(["", " - on skewers", " - chicken, or tofu (V)", ": rice (white)*"], picks[3])
  price = pick(["", " ..... 8", " $8", "\t8/12"], picks[4])

  dish = read_dish(tokens_of("{name} {remark}{marks}{about}{price}"))
  expect read_symbols(dish.symbols) == read_symbols(marks)
  expect dish.name.starts_with(name)
  expect "{dish.name} {dish.description}".contains(remark[1..remark.size - 1])
  expect dish.description.ends_with(about.trim_prefix(" -").trim_prefix(":").trim())
  expect read_dish(tokens_of("{name} - {remark}{marks}{about}{price}")).symbols == ""
}

test "a sign after the price's brackets is the dish's" {
  expect parts("Wings ..... 8 (4 pcs)†") == "Wings|†|4 pcs|8|"
}

test "signs that end the line after the price's brackets are read as they are straight after it" {
  line = each("Wings ..... 8_", "Wings - hot $8/$12_", "Wings sm 8 lg 12_", "Wings 8*_")
  brackets =
    each(" (4 pcs)", "(6)", " [serves 2]", " (4 pcs) (with rice)", " (not GF)", " (V) (hot)")
  signs = each("†", " †", "†^", " 🌶️", " (†)")
  (after, before) = (line.replace("_", "{brackets}{signs}"), line.replace("_", "{signs}{brackets}"))
  (dish, meant) = (read_dish(tokens_of(after)), read_dish(tokens_of(before)))
  expect read_symbols(dish.symbols).sorted() == read_symbols(meant.symbols).sorted()
  expect (dish.name, dish.description, dish.price) == (meant.name, meant.description, meant.price)
}

test "so is one after brackets that are around the price" {
  expect parts("Wings ($8)†") == "Wings|†||8|"
  expect parts("Wings ($8 each)†") == "Wings|†|each|8|"
}

test "letters there mark nothing, and nor does a sign that's among other words" {
  ending = each("(4 pcs) (V)", "(4 pcs) GF", "(4 pcs)† with dip", "with rice (white)†", "- (hot)†")
  expect read_dish(tokens_of("Wings ..... 8 {ending}")).symbols == ""
}

test "a price that can't be read is kept, so that it isn't taken for a blank" {
  expect parts("Duck ..... 18.5O") == "Duck|||18.5O|"
  expect parts("Duck $18.555") == "Duck|||$18.555|"
  expect parts("Duck ..... ask") == "Duck|||ask|"
  expect parts("Wine 8-12") == "Wine|||8-12|"
  expect parts("Soup ... 9/1O") == "Soup|||9/1O|"
  expect parts("Coffee ... 3    Tea ... 2.50") == "Coffee|||3 Tea 2.50|"
  expect parts("Coke 1.5l") == "Coke 1.5l||||"
}

test "a price that may be a surcharge is kept as typed, so that the dish is held" {
  expect parts("Duck $3 extra per order") == "Duck||extra per order|$3 extra|"
  expect parts("Chicken 65 $2 more") == "Chicken 65||more|$2 more|"
  expect parts("Fries $4 extra crispy") == "Fries||extra crispy|4|"
  expect parts("Burger 12, bacon $2 extra") == "Burger||bacon $2 extra|12|"
}

test "a field of symbols has each once" {
  expect read_symbols("*† (V), GF * **") == ["*", "†", "V", "GF", "**"]
}
