import ../conversion { card_for }
import ../helpers { listed, pick, read, typed, verdicts }
import ../review { extras_in }

test "a dish or a heading with a surcharge on its line isn't itself an extra" {
  menu = """
    Joe's

    SOUPS - all 6
    Tom Yum (shrimp +2)
    Pho (add beef +4) ..... 9

    CURRIES (shrimp $2 extra)
    Green Curry
    Red Curry ..... 14
    """
  expect verdicts(typed(menu)) == ["Tom Yum 6", "Pho 9", "Green Curry held", "Red Curry 14"]
  expect listed(menu)
    == ["Tom Yum, 6", "Shrimp, 2", "Pho, 9", "Add beef, 4", "Red Curry, 14", "Shrimp, 2"]
}

// What comes before a surcharge of 2. No other price on these menus is 2.
const surcharged: List<Text> = [
  "Shrimp Lo Mein", "12. Shrimp", "2 Eggs", "Shrimp (6 pcs)", "Shrimp (5)", "DUCK", "*Duck",
  "  with shrimp", "Large", "All with shrimp", "",
]

const with_other_numbers: List<Text> = ["Combo for 3 with shrimp and fried rice", "Chicken 65"]

const surcharges: List<Text> = [
  "+2", "+$2", "+2/2", "$2 extra", "2.00 more", "2 EXTRA", "$2/$2 extra", "$2 extra per order",
  "$2 more (at dinner)", "$2 extra, if we have it",
]

const places: List<Text> = [
  "_\nChow Mein 9\nPork 8",
  "LUNCH $8\n_\nChow Mein\nPork",
  "LUNCH $8\nChow Mein\n_\nPork",
  "LUNCH $8\nChow Mein\nPork\n\n_\nBeef\nTofu",
  "LUNCH\n_\nChow Mein\nPork 8",
  "LUNCH\nChow Mein\n_\nPork 8",
  "LUNCH\nChow Mein 9\n\n_",
]

fn with_surcharge(name: Str, price: Str, style: u8, place: u8) -> Text {
  after_name = pick([" _", " ..... _", " - _.", " (_)", "\t_ †"], style).replace("_", price)
  "Wok\n\n{pick(places, place).replace("_", "{name}{after_name}")}"
}

test "a surcharge is never a dish's whole price" (picks: [u8; 4]) {
  (name, price) = (pick(surcharged + with_other_numbers, picks[0]), pick(surcharges, picks[1]))
  card = card_for(with_surcharge(name, price, picks[2], picks[3]))
  offers = card.courses.flat_map(course => course.plates).flat_map(plate => plate.listing.offers)
  expect offers.all(offer => offer.now != :amount(200))
}

test "an only price before extra or more is read as it would be with a plus sign" (picks: [u8; 4]) {
  (name, price) = (pick(surcharged, picks[0]), pick(["$2 extra", "2 more"], picks[1]))
  (worded, _) = read(typed(with_surcharge(name, price, picks[2], picks[3])))
  (signed, _) = read(typed(with_surcharge(name, "+{price}", picks[2], picks[3])))

  // A sentence is shown as it was typed, so only one of them has the sign.
  expect "{worded}" == "{signed}".replace("+", "")
}

// A surcharge goes at the _, on a line that's about something else.
const dishes_with_extras: List<Text> = [
  "Pho (_)", "Pho (_) ..... 9", "Beef Pho* (_) 9", "Pho - _ ..... 9", "Pho, _ ..... 9", "Pho 9 (_)",
  "Pho ..... 9, _",
]

const headings_with_extras: List<Text> = [
  "CURRIES (_)", "CURRIES - _", "FROM THE WOK: _", "Curries (_)", "CURRIES $12 (_)",
]

test "a surcharge on a dish's or a heading's line changes no dish's section or price" (
  picks: [u8; 3],
) {
  extra = pick(["shrimp +2", "add shrimp +2", "shrimp +$2", "add shrimp 2"], picks[0])
  dish = pick(dishes_with_extras, picks[1])
  heading = pick(headings_with_extras, picks[2])
  soups = each("{dish}\nUdon\nSoba", "Udon\n{dish}\nSoba", "Udon\nSoba\n{dish}")
  menu = "Joe's\n\nSOUPS - all 6\n{soups}\n\n{heading}\nGreen Curry\nRed Curry ..... 14"
  plain = menu.replace(" (_)", "").replace(" - _", "").replace(", _", "").replace(": _", "")
  draft = typed(menu.replace("_", extra))
  expect verdicts(draft) == verdicts(typed(plain))
  expect read(draft).1.sections.map(section => (section.dishes.size, extras_in(section).size))
    == [(3, 1), (2, 1)]
}
