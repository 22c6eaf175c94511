import ./by_hand { to_change_by_hand }
import ./following { choose_role, retype }
import ./output/money { Money }
import ./helpers {
  changed_numbers, choose_all, ids_in, kept, kept_with_all, raised, read, spot_named,
  symbol_notices, type_in, typed, verdicts,
}
import ./reading/amounts { read_amount }
import ./reading/roles { Role }
import ./rules/menu { Cents }

fn lotus(lines: Str) -> Text { "Lotus\n\n{lines.replace(" / ", "\n")}" }

// Chooses only the price that's read at a line.
fn Draft.choose_only(edit self, line: Int) { @raise.chosen = [Spot { line }] }

test "each price is written in her way, where the old one stands" {
  (cents, before, after) = each(
    (
      25,
      "SIDES / Naan ..... £2.75 / Poppadom ..... 80p / Mint Dip ..... 40p",
      "SIDES / Naan ..... £3.00 / Poppadom ..... £1.05 / Mint Dip ..... 65p",
    ),
    (
      25,
      "SIDES / Soup ..... 4,50 € / Bread ..... 2 €",
      "SIDES / Soup ..... 4,75 € / Bread ..... 2,25 €",
    ),
    (
      25,
      "SIDES / Fries ..... $4 / add cheese +.75, bacon $2 extra",
      "SIDES / Fries ..... $4.25 / add cheese +1.00, bacon $2.25 extra",
    ),
    (
      50,
      "SIDES / Fries ..... $4 / Dip ..... 75¢ / Water ..... free",
      "SIDES / Fries ..... $4.50 / Dip ..... $1.25 / Water ..... free",
    ),
    (
      100,
      "== SOUPS all 5 == / All 5 with 5 crackers / Pho",
      "== SOUPS all 6 == / All 6 with 5 crackers / Pho",
    ),
    (
      100,
      "DRINKS / Tea / 8 oz 8 / 12 oz 12 / Shake / milk, 2 scoops\t2 ",
      "DRINKS / Tea / 8 oz 9 / 12 oz 13 / Shake / milk, 2 scoops\t3 ",
    ),
    (
      100,
      "BOWLS / Chicken 12 / with rice / Chicken 12 / with noodles",
      "BOWLS / Chicken 13 / with rice / Chicken 13 / with noodles",
    ),
  )
  draft = kept(raised(lotus(before), cents))
  expect draft.text() == lotus(after) and draft.corrections == []
}

test "the dash that stands for no cents goes when there are some" {
  menu = lotus("SIDES / Wings ..... 8 (4 pcs)† / Pie ..... 4,- /  / † = contains nuts")
  expect kept_with_all(menu) == menu.replace("8", "8.50").replace("4,-", "4.50")
}

// The @ is an amount, and the _ is what follows its figures.
const dashed_prices: List<Text> = [
  "SIDES / Pie ..... @_",
  "SIDES / Pie @_ - with cream",
  "SIDES / Pie ..... € @_†",
  "SIDES / Pie ..... @_ €",
  "SIDES / 1.- Pie ..... @_ (2 pcs) / 2,- Tart ..... @_",
  "SIDES / Rice ... 0 / Pie / @_",
  "SIDES - all @_ / Pie",
  "SIDES / Pie (@_) / Tart @_ with cream",
  "SIDES (cup/bowl) / Soup ..... @_/@_",
  "SIDES / Soup ..... sm @_ lg @_",
  "SIDES / Pie ..... @_ / add cream @_, nuts @_",
]

test "wherever a price has that dash, it stays with a whole price and goes with any other" {
  (menu, dash) = (lotus(each(dashed_prices)), each(",-", ".-", ",–", ",--"))
  (was, cents, now) = each(("4_", 100, "5_"), ("4_", 50, "4.50"), ("4.50_", 25, "4.75"))
  draft = kept(raised(menu.replace("@_", was.replace("_", dash)), cents))
  expect draft.text() == menu.replace("@_", now.replace("_", dash)) and draft.corrections == []
}

test "a no-break space beside a currency sign is read as a space, and stays" {
  menu = lotus("SOUPS / Tom Yum ..... 9,50\u{a0}€ / Pho ..... 8,50\u{a0}€")
  expect verdicts(typed(menu)) == ["Tom Yum 9.50", "Pho 8.50"]
  expect kept_with_all(menu) == menu.replace("9,50", "10,50").replace("8,50", "8,95")
}

test "so is any such space by any sign, wherever the price is" {
  price = each("9,50_€", "€_9,50", "$_9", "£_9.50", "9,-_€")
  lines = each(
    "SOUPS / Pho ..... @",
    "SOUPS / Pho @ with beef /  / $ = local",
    "SOUPS - all @ / Pho",
    "SOUPS (cup/bowl) / Pho / @/@",
    "SOUPS / Pho ..... 20 / add egg @, ham +_2",
  )
  menu = lotus(lines.replace("@", price))
  space = each("\u{a0}", "\u{202f}")
  (odd, plain) = (menu.replace("_", space), menu.replace("_", " "))
  expect read(typed(odd)).1.items().map(it => (it.symbols, it.asking))
    == read(typed(plain)).1.items().map(it => (it.symbols, it.asking))
  raised_text = kept_with_all(odd)
  expect raised_text.replace(space, " ") == kept_with_all(plain)
  expect raised_text.split_text(space).size == odd.split_text(space).size
}

test "no other number changes, and what's held changes and stays held" {
  grill =
    "GRILL / 6. Wings (6) ..... 6 / Steak ..... 20 /   12 oz, or $20 at lunch / Snapper ..... MP"
  soups = "SOUPS (cup/bowl) / Miso ..... 4/- / Wonton ..... 5/8/12"
  menu = lotus("{grill} /  / {soups}")
  draft = kept(raised(menu, 100))
  expect draft.text()
    == menu
      .replace(". 6", ". 7")
      .replace(". 20", ". 21")
      .replace("4/-", "5/-")
      .replace("5/8/12", "6/9/13")
  expect verdicts(draft).last() == "Wonton held"
}

test "a new price that she typed is written in the old one's way" {
  (was, new, now) = each(
    ("6/6", "6/7.5", "6/7.50"),
    ("6/7", "7/7", "7/7"),
    ("$6.00 / $9.00", "6,25 €/9", "$6.25 / $9.00"),
    ("free/2", "0.50/2.10", "0.50/2.10"),
    ("-/9", "-/9.10", "-/9.10"),
    ("6/9", "6/9", "6/9"),
    ("6/9", "5/12", "7/10"),
  )
  menu = lotus("SOUPS (cup/bowl) / Pho ..... @ / Miso ..... 3/4")
  var draft = raised(menu.replace("@", was), 100)
  draft.set_new_price(spot_named(draft, "Pho"), new)
  draft = kept(draft)
  expect draft.text() == menu.replace("@", now).replace("3/4", "4/5") and draft.corrections == []
}

test "one that she typed for a corrected price goes in its field, and the next raise starts from it" {
  var draft = raised(lotus("GRILL / Steak ..... 1O"), 100)
  type_in(edit draft, "Steak", :price, "10")
  draft.set_new_price(Spot { line: 4 }, "10.10")
  draft = kept(draft)
  expect draft.by_hand() == ["Steak (GRILL) by hand, from 10 to 10.10."]
  draft.choose_only(4)
  expect verdicts(kept(draft)) == ["Steak 11.10"]
}

test "a shared price changes once, and its dishes go on sharing it" {
  menu =
    lotus("CURRIES - all $14, served with rice / Green Curry / Red Curry / Duck Curry ..... $14")
  var draft = raised(menu, 100)
  draft.choose_only(3)
  draft = kept(draft)
  expect draft.text() == menu.replace("all $14", "all $15") and draft.corrections == []
  expect verdicts(draft) == ["Green Curry 15", "Red Curry 15", "Duck Curry 14"]
}

test "a size that the raise doesn't change stays as it was typed, and so does a line left out" {
  menu = lotus("SOUPS (cup/bowl) all 3/4 / Pho ..... 6.5/9 / Miso ..... 4/7")
  var draft = raised(menu, 0)
  draft.raise.endings = [50]
  choose_role(edit draft, 5, :skip)
  expect kept(draft).text() == menu.replace("6.5/9", "6.5/9.50")
}

test "a price that would change how anything else is read goes in its field, and no other does" {
  bowls = "BOWLS / Chicken 12 / with rice / Chicken 12 / with noodles / Beef 9 / Tofu 8 / Tofu 8"
  var draft = raised(lotus(bowls), 100)
  draft.choose([Spot { line: 4 }], false)
  draft = kept(draft)
  expect verdicts(draft) == ["Chicken 12", "Chicken 13", "Beef 10", "Tofu 9", "Tofu 9"]
  expect draft.text() == lotus(bowls).replace("9", "10").replace("8", "9")
}

test "a first dollar sign isn't written if that would put one on every price" {
  var draft = raised(lotus("SIDES / Fries ..... 4 / Dip ..... 75¢"), 50)
  is_set = each(false, true)
  if is_set { draft.currency = :plain }
  expect kept(draft).text()
    == lotus("SIDES / Fries ..... 4.50 / Dip ..... {if is_set { "$1.25" } else { "75¢" }}")
}

test "a corrected price is raised in its field, and other work stays on neighboring lines" {
  menu = lotus("GRILL / Chiken ..... 8 / Ribs ..... 12 / Steak ..... 1O / Corn ..... 3")
  var draft = raised(menu, 100)
  type_in(edit draft, "Chiken", :name, "Chicken")
  type_in(edit draft, "Steak", :price, "10")
  type_in(edit draft, "Corn", :price, "4")
  choose_role(edit draft, 5, :dish)
  after = kept(draft)
  expect after.text() == menu.replace("8", "9").replace("12", "13")
  expect verdicts(after) == ["Chicken 9", "Ribs 13", "Steak 11", "Corn 5"]
  expect after.roles == draft.roles and after.raise == Raise { ..draft.raise, chosen: [] }
}

test "a correction that had lapsed doesn't come back with the new price" {
  var draft = raised(lotus("GRILL / Ribs ..... 13"), 100)
  type_in(edit draft, "Ribs", :price, "20")
  retype(edit draft, lotus("GRILL / Ribs ..... 12"))
  draft.choose_only(4)
  expect verdicts(kept(draft)) == ["Ribs 13"]
}

test "a chosen line that was cut isn't chosen when it's pasted back" {
  var draft = raised(lotus("GRILL / Ribs ..... 12 / Corn ..... 3"), 100)
  retype(edit draft, lotus("GRILL / Ribs ..... 12"))
  draft = kept(draft)
  retype(edit draft, "{draft.text()}\nCorn ..... 3")
  expect draft.raise.chosen == []
}

test "a raise to a price that's too long to read isn't kept" {
  draft = raised(lotus("GRILL / Ribs ..... 12 / The Ranch ..... 999999"), 100)
  var tried = copy draft
  expect not keep_prices(edit tried) and tried == draft
}

fn Draft.by_hand(self) -> List<Text> {
  (outline, menu) = read(self)
  money = Money { currency: :plain, shows_cents: false }
  to_change_by_hand(@corrections, outline, menu)
    .map(it => it.text(money).trim_prefix("In your text, change ").replace("\u{a0}", " "))
}

test "whatever is kept in a field is listed, unless the text has its new price already" {
  var draft = raised(lotus("SOUPS (cup/bowl) / Pho / Miso ..... 5/7 /   add egg 1, ham 1"), 100)
  type_in(edit draft, "SOUPS", :price, "3/4")
  type_in(edit draft, "Miso", :price, "4/6")
  type_in(edit draft, "Add ham", :price, "2")
  choose_role(edit draft, 4, :dish)
  choose_all(edit draft)
  draft = kept(draft)
  expect draft.by_hand() == [
    "the shared price of SOUPS by hand, from 3 / 4 to 4 / 5.",
    "Add ham (SOUPS) by hand, from 2 to 3.",
  ]

  // It goes with its extra.
  retype(edit draft, draft.text().replace("egg 2, ham 1", "ham 1, egg 2"))
  expect draft.by_hand()[1..] == ["Add ham (SOUPS) by hand, from 2 to 3."]
}

test "a price stays listed through other changes and raises, and gives what its field says" {
  menu = lotus("GRILL / Ribs ..... 12 / Steak ..... 1O")
  var draft = raised(menu, 100)
  type_in(edit draft, "Steak", :price, "10")
  draft = kept(draft)
  for text in ["", draft.text().replace("Lotus", "Rosa's")] { retype(edit draft, text) }
  draft.choose_only(4)
  draft = kept(draft)
  expect draft.by_hand() == ["Steak (GRILL) by hand, from 10 to 11."]
  type_in(edit draft, "Steak", :price, "15")
  expect draft.by_hand() == ["Steak (GRILL) by hand, from 10 to 15."]

  draft.dismiss_by_hand(Spot { line: 5 })
  expect draft.by_hand() == [] and verdicts(draft)[1] == "Steak 15"
  draft.choose_only(5)
  expect kept(draft).by_hand() == ["Steak (GRILL) by hand, from 15 to 16."]
}

test "keeping again, as a tab that's behind might, changes nothing" {
  once = kept(raised(lotus("GRILL / Ribs ..... 12"), 100))
  var twice = copy once
  expect keep_prices(edit twice) and twice == once
}

// The first egg's new line is the second egg's old one.
const eggs = "GRILL / Chiken ..... 8 /   add egg 1 / Ribs ..... 12 /   add egg 2 / Corn ..... 3"

test "the old document keeps the work too, and so does the new one after it" {
  var draft = raised(lotus(eggs), 100)
  type_in(edit draft, "Chiken", :name, "Chicken")
  type_in(edit draft, "Add egg", :symbols, "†")
  draft = kept(draft)
  (ids, new) = (ids_in(draft), draft.text())
  is_cleared_first = each(false, true)
  for (text, dish) in [(lotus(eggs), "Chicken 8"), (new, "Chicken 9")] {
    if is_cleared_first { retype(edit draft, "") }
    retype(edit draft, text)
    expect ids_in(draft)[2..] == ids[2..] and verdicts(draft)[0] == dish
    expect symbol_notices(draft) == [] and draft.raise.chosen == []
  }
}

test "so does any mixture of the two, even after a second raise" (is_old: [Bool; 5]) {
  menu =
    lotus("GRILL / Satay ..... 8 / Ribs ..... 12 / Corn ..... 3 / Steak ..... 20 / Fish ..... 9")
  var draft = raised(menu, 100)
  draft.choose([Spot { line: 5 }], false)
  draft = kept(draft)
  draft.choose_only(5)
  draft = kept(draft)
  draft.choose(ids_in(draft)[3..].map(line => Spot { line }), true)
  (ids, was, now) = (ids_in(draft), menu.lines(), draft.lines.map(line => line.text))
  mixed =
    List.filled_by(now.size, at => if at >= 3 and is_old[at - 3] { "{was[at]}" } else { now[at] })

  // A price that goes back is retyped, so it's no longer chosen.
  for text in [mixed, now] {
    retype(edit draft, text.join("\n"))
    expect ids_in(draft) == ids
    expect draft.raise.chosen.map(spot => spot.line) == ids[3..].filter(id => not is_old[id - 4])
  }
}

test "an old line that's pasted beside its new one takes none of its work" {
  var draft = kept(raised(lotus("GRILL / Ribs ..... 12"), 100))
  retype(edit draft, lotus("GRILL / Ribs ..... 12 / Ribs ..... 13"))
  expect ids_in(draft) == [1, 2, 3, 5, 4]
}

// Few numbers and few names, so that many of them are alike.
const pieces: List<Text> = [
  " 12", " Chicken", " ..... 12", " 12", " 3", " $3", "/12", " +3", " 2.50", " 2,50 €", " 11",
  " add", " all", " SOUPS", " (", ")", ",", " rice", " for", " sm", " lg", " oz", " MP", " -", "  ",
  "*", " extra", " 3pm", " to", " with", " min", " (3 per order)", " NOT GF", " 3\u{a0}€",
]

type Picks = List<u8> where it.size <= 5

data Jumbled { picks: Picks, is_set_apart: Bool, role: Role?, is_chosen: Bool }

type Jumble = List<Jumbled> where it.size <= 8

test "any jumble's raise is kept, and the menu is then read as it was but for those prices" (
  jumble: Jumble,
) {
  set_time_limit(120s)
  var text: Text = each("", "Joe's\n\nBOWLS\nChicken 12\n", "SOUPS (cup/bowl) all 3/12\nPho\n")
  var roles = Map<Int, Role>(), passed_over = Set<Int>()
  for line in jumble {
    if line.is_set_apart { text.add("\n") }
    text.add("{line.picks.map(pick => pieces[pick % pieces.size]).join("").trim_prefix(" ")}\n")
    id = text.bytes.count(c => c == '\n')
    if line.role is some(role) { roles[id] = role }
    if not line.is_chosen { passed_over.add(id) }
  }

  cents: Cents = each(50, 100)
  var draft = raised(text, cents)
  draft.roles = roles
  draft.raise.chosen =
    draft.outline().entries.map(it => it.spot).filter(it => not passed_over.has(it.line))
  var menu = read(draft).1
  if repricings_in(menu, draft.raise).is_empty() { return }
  after = kept(draft)

  for edit section in menu.sections {
    if section.dishes.any(dish => dish.item.asking is :blank) {
      add_to_prices(edit section.heading, draft, cents)
    }

    for edit extra in section.extras { add_to_prices(edit extra, draft, cents) }
    for edit dish in section.dishes {
      add_to_prices(edit dish.item, draft, cents)
      for edit extra in dish.extras { add_to_prices(edit extra, draft, cents) }
    }
  }

  expect read(after).1 == menu
  for (was, now) in changed_numbers(text, after.text()) {
    expect read_amount(now) == read_amount(was).map(amount => amount + cents)
  }

  for line in draft.lines {
    if roles.get(line.id) is some(:skip | :title | :footer | :legend) {
      expect after.lines.has(line)
    }
  }
}

fn add_to_prices(edit item: Item, draft: Draft, cents: Cents) {
  if draft.raise.chosen.has(item.spot) and edit item.asking is :prices(prices) {
    for edit price in prices {
      if price is :amount(was) and was > 0 { price = :amount(was + cents) }
    }
  }
}
