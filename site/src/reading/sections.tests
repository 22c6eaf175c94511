// Which section each dish is in, and which price it shares.
import ../helpers { Count, listed, pick, shown, typed }

test "three sections that share prices keep all their dishes" {
  menu = """
    Rosa's

    TACOS $3
    Carnitas
    Pollo
    Lengua 4

    BURRITOS $9
    Bean and Cheese
    Carne Asada

    SIDES $4
    Rice
    Beans
    """
  expect listed(menu) == [
    "Carnitas, 3", "Pollo, 3", "Lengua, 4", "Bean and Cheese, 9", "Carne Asada, 9", "Rice, 4",
    "Beans, 4",
  ]
}

test "dishes in capitals keep the lines under them as descriptions" {
  menu = """
    Mel's

    Sandwiches
    GRILLED CHEESE ..... 7
    Cheddar On Rye
    TUNA MELT ..... 9
    Tuna And Swiss
    CLUB ..... 11
    Turkey And Bacon
    """
  expect listed(menu) == [
    "GRILLED CHEESE, 7 - Cheddar On Rye",
    "TUNA MELT, 9 - Tuna And Swiss",
    "CLUB, 11 - Turkey And Bacon",
  ]
}

test "a sentence under a priced heading is its note" {
  menu = """
    Rosa's

    TACOS $3
    Corn tortillas, onion, cilantro
    Carnitas
    Pollo

    BURRITOS $9
    Flour tortilla, rice, beans
    Bean and Cheese
    Carne Asada
    """
  expect shown(menu) == [
    "# TACOS - Corn tortillas, onion, cilantro",
    "Carnitas, 3",
    "Pollo, 3",
    "# BURRITOS - Flour tortilla, rice, beans",
    "Bean and Cheese, 9",
    "Carne Asada, 9",
  ]
}

test "a priced line in capitals over one other line is a dish, wherever the blank lines are" {
  dishes = [
    "GRILLED CHEESE 7\nCheddar On Rye",
    "TUNA MELT 9\nTuna, swiss and onion",
    "CLUB 11\nTurkey And Bacon",
  ]
  section = each("Sandwiches\n{dishes.join("\n\n")}", "Sandwiches\n\n{dishes.join("\n")}")
  expect shown("Mel's\n\n{section}") == [
    "# Sandwiches",
    "GRILLED CHEESE, 7 - Cheddar On Rye",
    "TUNA MELT, 9 - Tuna, swiss and onion",
    "CLUB, 11 - Turkey And Bacon",
  ]
}

// Menus of several sections, with what each line is meant to be. A heading's capitals mustn't be
// taken for a dish's, or a dish's for a heading's.
type Sharing = all | dollars | bare | note

type SectionKind = shared(Sharing) | own_prices | own_prices_in_capitals

data Meant { typed: List<Text> = [], listed: List<Text> = [] }

const heading_names: List<Text> = ["SOUPS", "BURRITOS", "RICE BOWLS", "SIDES", "TORTAS"]

const dish_names: List<Text> = ["Tom Yum", "Pollo", "Bean and Cheese", "Red curry", "BBQ Pork"]

const initials: List<Text> = ["BLT", "PB&J"]

const shouted_names: List<Text> = ["GRILLED CHEESE", "CLUB", "BLT", "ONION RINGS", "PB&J"]

table shared_heading(sharing: Sharing, name: Str) -> Text {
  :all     | _ => "{name} - all 6"
  :dollars | _ => "{name} $6"
  :bare    | _ => "{name} 6"
  :note    | _ => "{name}\nALL 6"
}

fn Meant.add_dish(edit self, name: Str, price: Int, is_shared: Bool) {
  @typed.push(if is_shared { name } else { "{name} ..... {price}" })
  @listed.push("{name}, {price}")
}

fn Meant.describe(edit self, line: Str) {
  @typed.push(line)
  @listed[@listed.size - 1].add(" - {line.trim()}")
}

// A few dishes are in capitals on any menu.
fn is_initials(dish: u8) -> Bool { dish % 7 == 6 }

fn Meant.add_section(edit self, kind: SectionKind, first: u8, others: [u8]) {
  // Over one line, "CHICKEN $6" could as well be a dish.
  is_singular = first % 2 == 1 and others.any(other => not is_initials(other))
  name = if is_singular { "CHICKEN" } else { pick(heading_names, first / 5) }
  @typed.extend(["", if kind is :shared(sharing) { shared_heading(sharing, name) } else { name }])
  names = if kind == :own_prices_in_capitals { shouted_names } else { dish_names }
  @add_dish(pick(names, first), 6, kind is :shared(_))
  if first % 3 == 1 { @describe("  herbs and lime") }
  for other in others {
    is_shared = kind is :shared(_) and other % 4 != 3
    dish = pick(if is_shared and is_initials(other) { initials } else { names }, other)
    @add_dish(dish, if is_shared { 6 } else { 9 }, is_shared)
  }
}

type Others = List<u8> where it.size <= 4

test "dishes share their section's price, whatever sections are added below" (
  sections: [(SectionKind, u8, Others); 6],
) {
  var menu = Meant { typed: ["Rosa's"] }
  for (kind, first, others) in sections {
    menu.add_section(kind, first, others)
    expect listed(menu.typed.join("\n")) == menu.listed
  }
}

test "a menu with its dishes in capitals has descriptions under them, however it's priced" (
  sections: [(Bool, u8, Count); 3],
  is_spaced: Bool,
) {
  var menu = Meant { typed: ["Mel's"] }
  for (is_shared, first, more) in sections {
    menu.typed.extend(["", if is_shared { "SANDWICHES - all 6" } else { "SANDWICHES" }])
    for at in 0..=more {
      if is_spaced and not is_shared { menu.typed.push("") }
      menu.add_dish(pick(shouted_names, Int(first) + at), 6, is_shared)
      menu.describe("Cheddar On Rye")
    }
  }

  expect listed(menu.typed.join("\n")) == menu.listed
}

// A dish under a priced heading in capitals. Its name may look like a heading, a note or sizes.
data Placed { name: u8, place: u8, price: u8, is_described: Bool }

const sections_above: List<Text> = [
  "",
  "\n\nTACOS $3\nCarnitas\nPollo",
  "\n\nSoups\nTom Yum 5",
  "\n\nGRILL\nCLUB 7\nOn Rye\nMELT 8\nOn White\nBLT 9\nOn Wheat\nRIBS 9\nHOT DOG 5\nGYRO 6",
]

const priced_headings: List<Text> = ["BURRITOS", "CHICKEN", "KIDS", "SUB SANDWICHES", "ALL BOWLS"]

const sentences: List<Text> = [
  "", "Flour tortilla, rice, beans", "Served with rice", "  Rice and beans", "made to order",
  "Made fresh daily.", "SERVED WITH RICE", "Pick one:",
]

const tricky_names: List<Text> = ["Noodles", "Tacos", "Coke/Sprite", "Choice Sirloin"]

test "under a priced heading, the dishes' order changes no dish's section or price" (
  first: Placed,
  others: [Placed; 3],
  count: Count,
  styles: [u8; 4],
) {
  above = "Rosa's{pick(sections_above, styles[0])}"
  (heading, sentence) = (pick(priced_headings, styles[1]), pick(sentences, styles[2]))
  var menu = Meant { typed: [above, "", "{heading} {pick(["$6", "6", "6.00 each"], styles[3])}"] }
  if sentence != "" { menu.typed.push(sentence) }

  var dishes: List<Placed> = [Placed { ..first, price: 0 }]
  dishes.extend(others[..max(count, 1)])
  for dish in dishes.sorted_by(dish => dish.place) {
    name = pick(dish_names + tricky_names, dish.name)
    price = pick(["", " ..... 11", " $11", " 11"], dish.price)
    menu.typed.push("{name}{price}")
    menu.listed.push("{name}, {if price == "" { 6 } else { 11 }}")
    if dish.is_described { menu.describe("  Herbs and lime") }
  }

  (before, after) = (shown(above), shown(menu.typed.join("\n")))
  note = if sentence == "" { "" } else { " - {sentence.trim().trim_suffix(":")}" }
  expect after[..before.size] == before
  expect after[before.size].equals_no_case_ascii("# {heading}{note}")
  expect after[before.size + 1..] == menu.listed
}
