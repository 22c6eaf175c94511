import ../conversion { card_for }
import ../helpers { read, shown, typed, verdicts }
import ./tokens { tokens_of }

fn parts(read: Fields) -> Text { "{read.name}|{read.description}|{read.price}|{read.sizes}" }

fn heading(line: Str) -> Text { parts(read_heading(tokens_of(line))) }

fn note(line: Str) -> Text { parts(read_note(tokens_of(line))) }

test "a heading may give its section a price" {
  expect heading("CURRIES — all 14.50, served with rice") == "CURRIES|Served with rice|14.50|"
  expect heading("Curries all 14 with rice") == "Curries|With rice|14|"
  expect heading("Curries (all served with rice) 9/13") == "Curries|All served with rice|9/13|"
  expect heading("Curries 14 (all vegan)") == "Curries|All vegan|14|"
  expect heading("Curries 9/13 - served with rice") == "Curries|Served with rice|9/13|"
  expect heading("TACOS $3.50 each") == "TACOS||3.50|"
  expect heading("LUNCH (11am-3pm) ..... 9.95") == "LUNCH|11am-3pm|9.95|"
}

test "a heading may give its section sizes" {
  expect heading("Soups (cup/bowl)") == "Soups|||Cup / Bowl"
  expect heading("Soups cup/bowl 5/8") == "Soups||5/8|Cup / Bowl"
  expect heading("NOODLES      Lunch   Dinner") == "NOODLES|||Lunch / Dinner"
  expect heading("Wine by the glass/bottle") == "Wine|||Glass / Bottle"
  expect heading("Stir-fries: tofu/shrimp") == "Stir-fries|||Tofu / Shrimp"
  expect heading("Salads - half 7, full 11") == "Salads||7/11|Half / Full"
}

test "a heading's other words are its name or its note" {
  expect heading("Entrees all served with 2 sides") == "Entrees|All served with 2 sides||"
  expect heading("Breakfast All Day:") == "Breakfast All Day|||"
  expect heading("Soups/Salads") == "Soups/Salads|||"
  expect heading("Rice Lunch Bowl") == "Rice Lunch Bowl|||"
}

test "a note sets a price only if it's what the dishes cost" {
  expect note("All curries are $14.") == "||14|"
  expect note("All served with rice 12.95") == "|All served with rice|12.95|"
  for line in [
    "Corkage: $15",
    "All 3 sauces are mild",
    "All served with rice, brown rice $2",
    "All with shrimp $3 extra",
    "All with shrimp +3/4",
    "Served until 3",
  ] {
    expect note(line) == "|{line}||"
  }
}

test "ornaments come off a heading, but a star at one end is a symbol" {
  expect ["== Soups ==", "*** Soups ***", "## Soups"].all(line => undecorated(line) == "Soups")
  expect undecorated("-----") == ""
  expect undecorated("*Soups") is none
}

test "a heading's sizes may be in capitals, or be counts" {
  menu = """
    PIZZA (S/M/L)
    Cheese ... 8/10/12
    Calzone ... 9

    WINGS 6 pc / 12 pc
    Buffalo ... 8/14
    Naked ... 7
    """
  expect verdicts(typed(menu)) == ["Cheese 8/10/12", "Calzone held", "Buffalo 8/14", "Naked held"]
}

test "however a heading gives its sizes, just the dishes with a price for each are shown" {
  sizes = each(
    "S/M/L",
    "SM/LG",
    "sm/lg",
    "CUP/BOWL",
    "Pt/Qt",
    "GL/BTL",
    "6 pc/12 pc",
    "12 oz/16 oz/20 oz",
    "10\"/14\"",
    "Small/Large",
  )
  names = sizes.split('/').list()
  heading = each("HOUSE (_)", "HOUSE _", "HOUSE - _", "HOUSE\t_", "HOUSE\n(_)", "HOUSE\n_")
    .replace("_", names.join(each("/", " / ")))
  menu = "Joe's\n\nSOUPS all 4\nPho\n\n{heading}\nOne ... 5\nTwo ... 5/6\nThree ... 5/6/7"
  [_, course] = card_for(menu).courses[..] else panic("there are two sections")
  [plate] = course.plates[..] else panic("one dish has a price for each size")
  expect course.name == "HOUSE" and course.marks.is_empty()
  expect plate.listing.offers.map(offer => offer.size).join("/").equals_no_case_ascii(sizes)
}
