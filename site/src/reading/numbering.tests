import ../following { choose_role }
import ../helpers { pick, shown, typed, verdicts }

test "lines that differ only in a final number are names, and share their heading's price" {
  expect shown("Lotus\n\nCOMBOS $12\nCombo 1\nCombo 2\nCombo 3 ..... 14\nDuck 18")
    == ["# COMBOS", "Combo 1, 12", "Combo 2, 12", "Combo 3, 14", "Duck, 18"]
}

const sections_above: List<Text> = [
  "",
  "\n\nSOUPS - all 6\nPho",
  "\n\nSIDES\nRice ... 2\nCombo 9",
  "\n\nKIDS $5\nCombo 7\nPho\nUdon",
]

test "numbered names are read as lettered ones would be, and change no other section" (
  picks: [u8; 6],
) {
  above = "Lotus{pick(sections_above, picks[0])}"
  heading = pick(["COMBOS $12", "COMBOS - all 12", "Set Meals\nAll 12"], picks[1])
  name = pick(["Combo", "Family Meal", "Lunch", "Special"], picks[2])
  between = pick(["", "\n  rice and soup", "\nDuck 18", "\n  add egg 1", "\nFried Rice"], picks[3])
  (mark, last) = (pick(["", "*", " (V)"], picks[4]), pick(["", "\nUdon\nSoba"], picks[5]))
  menu = "{above}\n\n{heading}\n{name} @{between}\n{name} _{mark}{last}"
  lettered = shown(menu.replace("@", "Q").replace("_", "Z"))
  expect shown(menu.replace("@", "1").replace("_", "22"))
    == lettered.map(line => line.replace("Q", "1").replace("Z", "22"))
}

test "a number is still a price unless another name in its section differs only in that" {
  (lines, meant) = each(
    ("Combo 1\nDuck 18", "Combo 1, Duck 18"),
    ("Combo 1\nCombo 1", "Combo 1, Combo 1"),
    ("Combo 1\nCombo 2 ..... 14", "Combo 1, Combo 2 14"),
    ("Combo $1\nCombo $2", "Combo 1, Combo 2"),
    ("Combo ..... 1\nCombo ..... 2", "Combo 1, Combo 2"),
    ("Combo 1.50\nCombo 2.50", "Combo 1.50, Combo 2.50"),
    ("Chicken 5\nCURRIES\nChicken 8", "Chicken 5, Chicken 8"),
    ("Chicken 5\n\nCurries\nChicken 8", "Chicken 5, Chicken 8"),
    ("Tea\nSmall 2\nLarge 3\nSoda\nSmall 3\nLarge 4", "Tea 2/3, Soda 3/4"),
    ("Pho 9\n  add egg 1\nUdon 8\n  add egg 2", "Pho 9, Udon 8"),
    ("Pho\n  with rice 9\nUdon\n  with rice 8", "Pho 9, Udon 8"),
  )
  expect verdicts(typed("Lotus\n\nMAINS\n{lines}")).join(", ") == meant
}

test "numbered names with no price to share are held, and don't take the last section's" {
  expect verdicts(typed("Lotus\n\nSOUPS - all 6\nPho\n\nCOMBOS\nCombo 1\nCombo 2"))
    == ["Pho 6", "Combo 1 held", "Combo 2 held"]
}

test "a numbered name keeps its number when the other is left out" {
  var draft = typed("Lotus\n\nCOMBOS - all 12\nCombo 1\nCombo 2")
  choose_role(edit draft, 5, :skip)
  expect verdicts(draft) == ["Combo 1 12"]
}

test "a number is part of the name, whatever is between them" {
  gap = each(" ", "\t", " - ", ": ")
  name = "Combo{gap.replace("\t", " ")}"
  expect verdicts(typed("Lotus\n\nCOMBOS $12\nCombo{gap}1\nCombo{gap}2"))
    == ["{name}1 12", "{name}2 12"]
}
