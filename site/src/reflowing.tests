import ./conversion { item_of }
import ./draft { Correction, Draft }
import ./following { choose_role, retype }
import ./helpers { shown_in, spot_named, symbol_notices, typed }
import ./reading/outline { Entry }

const lotus = """
  Lotus

  CURRIES - all $14, served with rice
  Green Curry
  Duck Curry - pineapple and basil 
  (V) Red Curry: tofu
  Massaman
  potato, peanuts

  MAINS
  • Egg Roll ..... 1.95 - pork
  Hawaiian
    ham, pineapple ..... 16
  Larb
   17
  Burger ..... 12 (add bacon 2)
    add kale +2, add corn +3
  Pho ..... $9 Udon ..... $11
  """

// Everything has a symbol and a price that she gave it, is chosen, and has a new price of her own.
fn worked_on() -> Draft {
  var draft = typed(lotus)
  for at, entry in draft.outline().entries {
    Entry { spot, fields, .. } = entry
    draft.correct(Correction { spot, field: :symbols, was: fields.symbols, now: "†" })
    draft.correct(Correction { spot, field: :price, was: fields.price, now: "{20 + at}" })
    draft.choose([spot], true)
    draft.set_new_price(spot, "{40 + at}")
  }

  draft
}

fn is_same_thing(entry: Entry, other: Entry) -> Bool {
  entry.fields.name == other.fields.name
    and (entry.kind == other.kind or (entry.spot.part > 0 and other.spot.part > 0))
}

// Whatever is still read under its name has its work, and no other heading or dish has any.
fn expect_work_kept(before: Draft, after: Draft) {
  (earlier, outline) = (before.outline().entries, after.outline())
  for entry in outline.entries {
    item = item_of(entry, after, outline.notation)
    was = earlier.first_where(it => is_same_thing(it, entry)) else {
      if entry.spot.part == 0 {
        expect not item.symbols.has("†") and not after.raise.chosen.has(entry.spot)
        expect after.corrected(entry.spot, :price, entry.fields.price) == entry.fields.price
      }

      continue
    }

    given = item_of(was, before, outline.notation)
    if entry.fields.symbols == was.fields.symbols { expect item.symbols == given.symbols }
    expect after.raise.chosen.has(entry.spot) == (entry.fields.price == was.fields.price)
    if entry.fields.price == was.fields.price {
      expect (item.asking, item.new_asking) == (given.asking, given.new_asking)
    }
  }
}

// Makes some changes, and then puts the text back.
fn expect_work_kept_through(texts: [Text]) {
  before = worked_on()
  var draft = copy before
  for text in texts { retype(edit draft, text) }
  expect_work_kept(before, draft)
  retype(edit draft, lotus)
  expect_work_kept(before, draft)
  expect symbol_notices(draft) == []
}

fn spliced(from: Size, to: Size, text: Str) -> Text {
  chars = lotus.char_list()
  "{chars[..from].map(c => "{c}").join("")}{text}{chars[to..].map(c => "{c}").join("")}"
}

test "wherever Enter is pressed, what's read as before keeps its work, and Backspace brings all back" {
  set_time_limit(120s)
  at = each(0..lotus.char_count())
  expect_work_kept_through([spliced(at, at, "\n")])
}

test "so it is whichever lines are joined, and whatever takes the place of the break" {
  set_time_limit(120s)
  chars = lotus.char_list()
  at = each(List.filled_by(chars.size, at => at).filter(at => chars[at] == '\n'))
  expect_work_kept_through([spliced(at, at + 1, each("", " ", " - "))])
}

test "so it is when a paste does several of these at once, among other changes" {
  changes = [
    ("Duck Curry -", "Duck Curry\n-"),
    ("Massaman\n", "Massaman: "),
    ("1.95 - ", "1.95\n  "),
    ("12 (add bacon 2)", "12\n  add bacon 2"),
    ("Lotus", "Lotus Cafe\nOpen daily"),
  ]

  var versions: List<Text> = [lotus]
  for (from, to) in changes { versions.push(versions[versions.size - 1].replace(from, to)) }
  expect_work_kept_through(each(versions, versions[versions.size - 1..].list()))
}

test "a dish whose description runs into its name has its work once she has parted the two" {
  keys = each(["", " ", " -", " - "], ["", ":", ": "], ["", "\t"])
  expect_work_kept_through(keys.map(between => lotus.replace("Massaman\n", "Massaman{between}")))
}

const duck = "Duck Curry - pineapple, Thai Basil (add rice 2)"
const curries = "Lotus\n\nCURRIES - all $14\nGreen Curry\n{duck}\nRed Curry"
const without_duck: List<Text> = ["# CURRIES", "Green Curry, 14", "Red Curry, 14"]

fn duck_left_out() -> Draft {
  var draft = typed(curries)
  choose_role(edit draft, spot_named(draft, "Duck Curry").line, :skip)
  draft
}

test "wherever a line that's left out is split, none of it is on the page" {
  at = each(0..=duck.size)
  var draft = duck_left_out()
  for text in [curries.replace(duck, "{duck[..at]}\n{duck[at..]}"), curries] {
    retype(edit draft, text)
    expect shown_in(draft) == without_duck
  }
}

test "the dish after it is back on the page, if it's joined to it by mistake and parted again" {
  var draft = duck_left_out()
  joined = curries.replace("{duck}\n", duck)
  for text in [joined, joined.replace("Lotus", "Lotus Cafe")] { retype(edit draft, text) }
  expect shown_in(draft) == without_duck[..2]
  retype(edit draft, curries.replace("Lotus", "Lotus Cafe"))
  expect shown_in(draft) == without_duck
}

test "its description is off the page when it is, and back when it's back, whatever went before" {
  split = curries.replace("Duck Curry", "Duck Curry\n")
  var draft = typed(split)
  choose_role(edit draft, 6, each(:description, :skip))
  choose_role(edit draft, 5, :skip)
  for text in [curries, split, curries] {
    retype(edit draft, text)
    expect shown_in(draft) == without_duck
  }

  choose_role(edit draft, 5, :dish)
  retype(edit draft, split)
  expect shown_in(draft) == shown_in(typed(split))
}

test "a line keeps the role that she chose for it" {
  menu = "Lotus\n\nCURRIES - all $14\nGreen Curry\nmassaman - with potato\nThai Basil, lime"
  var draft = typed(menu)
  choose_role(edit draft, 5, :dish)
  choose_role(edit draft, 6, :description)
  retype(edit draft, menu.replace("massaman", "massaman\n"))
  retype(edit draft, draft.text().replace("Basil,", "Basil\n,"))
  expect shown_in(draft)[2..] == ["massaman, 14 - with potato Thai Basil lime"]
}
