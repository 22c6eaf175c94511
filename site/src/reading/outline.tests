import ../helpers { lines_of }
import ./roles { read_lines }
import ./scans { scan_lines }

fn outline(text: Str) -> Outline { outline_of(read_lines(lines_of(text))) }

fn entries(text: Str) -> List<Text> {
  outline(text).entries.map(entry => {
    Fields { name, description, price, sizes, .. } = entry.fields
    "{entry.kind.name} {name}|{description}|{price}|{sizes}"
  })
}

test "the lines under a heading give it sizes, a price and a note" {
  expect entries("SOUPS\nCup   Bowl\nAll 5/8\nAll served with rice, add noodles 2\nTom Yum") == [
    "heading SOUPS|All served with rice|5/8|Cup / Bowl",
    "section_extra Add noodles||2|",
    "dish Tom Yum|||",
  ]
}

test "the lines under a dish give it a description, prices and extras" {
  expect entries("DRINKS\nLemonade\n  fresh lemons,\n  mint\nSmall 3\nLarge 5\n  add ginger .50")
    == [
      "heading DRINKS|||",
      "dish Lemonade|fresh lemons, mint|3/5|Small / Large",
      "dish_extra Add ginger||0.50|",
    ]
}

test "a line of prices keeps the extras that it ends in" {
  expect entries("BURGERS\nClassic\n12 (add bacon 2)\nVeggie ... 11")
    == ["heading BURGERS|||", "dish Classic||12|", "dish_extra Add bacon||2|", "dish Veggie||11|"]

  expect entries("DRINKS\nLatte\nSmall 3\nLarge 5, add a shot 1")[1..]
    == ["dish Latte||3/5|Small / Large", "dish_extra Add a shot||1|"]
}

test "a line that the owner says is of prices keeps its other words" {
  scans = scan_lines(lines_of("Tea\nIced ... sm 3 / lg 5"))
  expect outline_of(Reading { scans, roles: [:dish, :sizes] }).entries[1].fields
    is Fields { name: "Tea", description: "Iced", symbols: "", price: "3/5", sizes: "Sm / Lg", .. }
}

test "a description's number doesn't replace its dish's price" {
  expect entries("Larb ... 12\n  pork, lime and chili, worth every cent of $20")
    == ["heading |||", "dish Larb|pork, lime and chili, worth every cent of $20|12|"]
}

test "sizes after a dish are its own if it needs them, and otherwise start new columns" {
  expect entries("DRINKS\nTea ... 3/5\nsmall / large\nSoda ... 2\nGlass  Bottle\nRed ... 8/30") == [
    "heading DRINKS|||",
    "dish Tea||3/5|Small / Large",
    "dish Soda||2|",
    "heading |||Glass / Bottle",
    "dish Red||8/30|",
  ]
}

test "shared prices that disagree aren't settled by a guess" {
  expect entries("TACOS all 3\nAll 4\nCarnitas")[0] == "heading TACOS||3 or 4|"
}

test "the name, the introduction, the key and the footer are kept apart" {
  read = outline("Lotus\nOpen daily\n\nSOUPS\nTom Yum* ... 5\n\n* spicy\nCash only")
  expect (read.title, read.intro, read.footer) == ("Lotus", ["Open daily"], ["Cash only"])
  expect read.legend == [Mark { symbol: "*", meaning: "Spicy", showing: :label }]
}

const pieces: List<Text> = [
  "Larb", "SOUPS", "add", "all", "served", "for", "each", "sm", "lg", "oz", "GF", "é", "9", "13.5",
  "$", "+", "MP", "/", "-", ",", ":", "=", "(", ")", "(V)", "*", "🌶️", "....", ".", " ", " ", " ",
  "\t", "\n", "\n", " extra", "per", "to", "11am", "PM", "11:30", "Hours", "\n\nTACOS $3\n",
  " or ", "~", " N", "\n~ = hot, N = nuts\n", "£3", "80p", "\nCombo 1", "\nCombo 2",
  "\nDuck Curry 18 ", " NOT ", "(NO GF)", " can be made ", ",-", ".-", " any ", " per order",
  "\nLunch 9 Dinner ", "\u{a0}€",
]

test "any jumble can be read, whatever roles are chosen" (picks: [u8; 40], chosen: List<Role>) {
  lines = lines_of(picks.map(pick => pieces[pick % pieces.size]).join(""))
  roles = Map.of(List.filled_by(chosen.size, at => at), at => (at + 1, chosen[at]))
  read = outline_of(read_lines(lines, roles)).entries
  expect read.is_empty() or read[0].kind == :heading
  expect Set.of(read.map(entry => entry.spot)).size == read.size
}

test "hours aren't cut up, and give no price" {
  expect entries("Mel's\n\nMON - FRI 4 - 6PM\nBeer 4\nWings\n  served 11:30-2:30")
    == ["heading MON - FRI 4 - 6PM|||", "dish Beer||4|", "dish Wings|served 11:30-2:30||"]
}

// The menu, with brackets around each amount that something's price was read from.
fn with_prices_marked(menu: Str) -> Text {
  var lines: List<Text> = menu.lines().map(line => "{line}")
  amounts = outline(menu).entries.flat_map(entry => entry.fields.amounts)
  for amount in reverse amounts.sorted_by(it => it.origin.at) {
    (line, from) = (copy lines[amount.origin.line - 1], amount.origin.at)
    to = from + amount.text.size
    lines[amount.origin.line - 1] = "{line[..from]}«{line[from..to]}»{line[to..]}"
  }

  lines.join("\n")
}

test "each price is traced to where it was typed, and no other number is" {
  marked = each(
    "GRILL\n6. Wings (6) ..... «6»\n  6 oz, or $6 at lunch",
    "GRILL\n  • Crème 65 ..... «$ 65»  \n*Tartare ..... «14»*",
    "== SOUPS all «5»/«8» ==\nAll «5»/«8» with 5 crackers\nPho",
    "DRINKS\nTea ..... 8 oz «8» / 12 oz «12»\nCola ..... «3» 12 oz, «4» 20 oz",
    "GRILL\nLemonade\nSmall «3»\n16 oz «4,50 €»\nHawaiian\nham, 2 eggs «16»",
    "GRILL\nBurger «12» (add 2 eggs «2»)\n  add shrimp (5) «$5», ham «+2»/«3» each, up to 3",
    "GRILL\nPho ..... -/«9»\n  add egg sm «1» lg «2»\nSnapper ..... MP",
  )
  expect with_prices_marked(marked.replace("«", "").replace("»", "")) == marked
}
