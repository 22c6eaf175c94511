import ../conversion { card_for }
import ../following { choose_role }
import ../helpers { listed, shown, typed, verdicts }

test "a sign, or a capital at the end of a name, marks its dish if the key explains it" {
  menu = """
    Lotus

    MAINS
    Satay~ ..... 12
    Pad Thai V ..... 11
    Larb° ..... 10
    Egg Roll (1) ..... 3

    ~ = contains peanuts
    V = vegan
    ° = spicy
    """
  expect listed(menu) == [
    "Satay, 12 [Contains peanuts]",
    "Pad Thai, 11 [Vegan]",
    "Larb, 10 [Spicy]",
    "Egg Roll (1), 3",
  ]
  expect listed("Lotus\n\nMAINS\nWings ~ 9\nSteak Henry V ..... 20")
    == ["Wings, 9", "Steak Henry V, 20"]
}

// The @ is a symbol in each of these.
const places: List<Text> = [
  "Satay@ ... 9", "Satay @ ... 9", "@Satay ... 9", "@ Satay ... 9", "Satay ... 9@", "Satay @ 9",
  "Satay (@) ... 9", "Satay (V, @) ... 9", "Satay†@ ... 9", "Satay@@ ... 9", "Satay (4 pcs)@ ... 9",
  "@Satay ... 9@", "Satay@ on skewers ... 9", "Satay - with sauce@ ... 9", "Satay@",
  "Satay ... 9\n  with sauce@", "Satay ... 9\n  add sauce@ 1", "Pho\n\nGRILL@\nSatay ... 9",
]

const keys: List<Text> = [
  "@ = has nuts",
  "@= has nuts",
  "(@) = has nuts",
  "Key: V = vegan, @ = has nuts",
  "† spicy   @ = has nuts",
]

test "a sign that the key explains is read just as a star would be" {
  sign = each("~", "°", "∆", "⁴", "¹⁰", "•", "!", "&", "♯", "®")
  for at, place in places {
    menu = "Lotus\n\nMAINS all 7\nRice\n{place}\n\n{keys[(at + sign.size) % keys.size]}"
    starred = "{card_for(menu.replace("@", "*"))}"
    expect "{card_for(menu.replace("@", sign))}" == starred.replace("*", sign)
  }
}

test "a capital that the key explains marks a dish from the end of its name, and nowhere else" {
  (line, meant) = each(
    ("Satay @ ... 9", "Satay, 9 [Has nuts]"),
    ("Satay @", "Satay, 7 [Has nuts]"),
    ("Satay @, GF 9", "Satay, 9 [Has nuts] []"),
    ("Satay @† - on skewers ... 9", "Satay, 9 [Has nuts] [] - on skewers"),
    ("Satay (4 pcs) @ ... 9", "Satay, 9 [Has nuts] - 4 pcs"),
    ("Fish @ Chips ... 9", "Fish @ Chips, 9"),
    ("@ Satay ... 9", "@ Satay, 9"),
    ("Satay - with sauce @ ... 9", "Satay, 9 - with sauce @"),
    ("Satay ... 9 @", "Satay, 9 - @"),
    ("Satay @ (on request) ... 9", "Satay, 9 - @ (on request)"),
    ("Satay can be made @ ... 9", "Satay, 9 - can be made @"),
  )
  capital = each("N", "A", "Δ")
  menu = "Lotus\n\nMAINS all 7\nRice\n{line}\n\n@ = has nuts".replace("@", capital)
  expect listed(menu)[1] == meant.replace("@", capital)
}

test "nothing but a line of the key with an = makes a symbol" {
  menu = "Lotus\n\nMAINS\nLarb° N ... 9\nEgg Roll (1) ... 3\nWings ~ 9\n\n"
  plain = ["Larb° N, 9", "Egg Roll (1), 3", "Wings, 9"].map(dish => "{dish}")
  for key in [
    "",
    "° spicy\nN - has nuts",
    "(1) = has nuts",
    "Oven at 350° = crisp",
    "Ask if ~ = hot",
  ] {
    expect listed("{menu}{key}") == plain
  }

  var draft = typed("{menu}° = spicy")
  expect verdicts(draft)[0] == "Larb N 9"
  choose_role(edit draft, 8, :skip)
  expect verdicts(draft)[0] == "Larb° N 9"
}

test "a sign in the key is still part of a price" {
  menu = "Lotus\n\nMAINS\nPho$ ... $9\nLarb + ... 8$\n  egg +2\n\n$ = local\n+ = spicy"
  expect listed(menu) == ["Pho, 9 [Local]", "Larb, 8 [Spicy]", "Egg, 2"]
}

test "pence are a price, in a menu that's priced in pounds" {
  expect shown("Lotus\n\nSIDES - all £3\nPlain Naan\nPoppadom 80p\nMint Dip ..... 50p")
    == ["# SIDES", "Plain Naan, 3", "Poppadom, 0.80", "Mint Dip, 0.50"]
}

test "in a menu that's priced in pounds, pence are read wherever cents would be" {
  lines = each(
    "Dip 80@",
    "Dip ..... 80@/95@\nsmall / large",
    "Dip 80@ with mint",
    "Dip ..... sm 50@ lg £1",
    "Dip (80@ each)",
    "Dip\n80@",
    "Naan\n  add garlic 50@, cheese (2 slices) +75@",
    "Naan (garlic 50@ extra)",
    "Add dip (50@), egg £1",
    "\nDIPS 60@\nMint\nMango",
    "\nDIPS\nAll 60@.\nMint",
  )
  menu = "Lotus\n\nSIDES - all £3\nRice\n{lines}"
  expect shown(menu.replace("@", each("p", "P"))) == shown(menu.replace("@", "¢"))
}

test "in any other menu, a p makes no price" {
  menu = "Lotus\n\nSIDES - all {each("$3", "3", "€3", "3 €")}\nWings 6p\nDip ..... 50p"
  expect verdicts(typed(menu)) == ["Wings 6p 3", "Dip held"]
}
