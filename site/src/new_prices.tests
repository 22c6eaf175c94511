// How a new price that the owner typed follows its row while she goes on working.
import ./conversion { card_of }
import ./draft { Correction, Draft }
import ./following { choose_role, retype }
import ./helpers { choose_all, raised, spot_named }
import ./reading/prices { typed_prices }

const grill = "GRILL\nRibs ... 6\nSatay ... 8\nAdd ham 2, egg 2\nWings ... 9"
const as_typed = "Ribs 7, Satay 8.25, Add ham 3, Add egg 2.10, Wings 10"

// Everything goes up by 1, but for the two new prices that she has typed.
fn worked_on() -> Draft {
  var draft = raised(grill, 100)
  draft.set_new_price(spot_named(draft, "Satay"), "8.25")
  draft.set_new_price(spot_named(draft, "Add egg"), "2.10")
  draft
}

fn prices(draft: Draft) -> Text {
  listings = card_of(draft.outline(), draft).courses.flat_map(course => course.listings())
  listings.map(it => "{it.name} {typed_prices(it.offers.map(offer => offer.now))}").join(", ")
}

test "it comes back with a line that's cut, erased, cleared or typed under" {
  lines = grill.lines()
  at = each(0..lines.size)
  (above, below) = (lines[..at], lines[at + 1..])
  var draft = worked_on()
  expect prices(draft) == as_typed
  for text in each(
    [above + below],
    [above + [""] + below],
    [lines[..0].list()],
    [lines[..=at] + ["1"] + below],
  ) {
    retype(edit draft, text.join("\n"))
  }

  retype(edit draft, grill)
  expect prices(draft) == as_typed
}

test "Choose all leaves it, even while its line is left out or cut" {
  var draft = worked_on()
  satay = spot_named(draft, "Satay")
  choose_role(edit draft, satay.line, :skip)
  retype(edit draft, grill.replace("Add ham 2, egg 2\n", ""))
  choose_all(edit draft)
  retype(edit draft, grill)
  choose_role(edit draft, satay.line, :dish)
  choose_all(edit draft)
  expect prices(draft) == as_typed
}

test "it stays with its extra when others on its line come, go or move" {
  (extras, expected) = each(
    ("egg 2, ham 2", "Add egg 2.10, Add ham 3"),
    ("egg 2", "Add egg 2.10"),
    ("ham 2", "Add ham 3"),
    ("ham 2, kale 2, egg 2", "Add ham 3, Add kale 3, Add egg 2.10"),
    ("ham 2, eggs 2", "Add ham 3, Add eggs 2.10"),
  )
  var draft = worked_on()
  retype(edit draft, grill.replace("ham 2, egg 2", extras))
  choose_all(edit draft)
  expect prices(draft) == "Ribs 7, Satay 8.25, {expected}, Wings 10"
}

test "it goes with the choice when the old price is retyped, even if that's changed back" {
  var draft = worked_on()
  retype(edit draft, grill.replace("8", "7"))
  retype(edit draft, grill)
  expect prices(draft) == as_typed.replace("8.25", "8")
  choose_all(edit draft)
  expect prices(draft) == as_typed.replace("8.25", "9")
}

test "it's judged against the price as it's corrected" {
  var draft = worked_on()
  spot = spot_named(draft, "Satay")
  for (now, expected) in [("8.50", "9.50"), ("7", "8.25")] {
    draft.correct(Correction { spot, field: :price, was: "8", now })
    expect prices(draft) == as_typed.replace("8.25", expected)
  }
}

test "the latest one that she typed is there after typing at the start of its line, and Enter" {
  (name, line, was) =
    each(("Satay", "Satay ... 8", "8.25"), ("Add egg", "Add ham 2, egg 2", "2.10"))
  var draft = worked_on()
  for text in [grill.replace(line, "x{line}"), grill] { retype(edit draft, text) }
  draft.set_new_price(spot_named(draft, name), "8.75")
  for front in ["Pho ... 5 (hot) ", "Pho ... 5 (hot) \n"] {
    retype(edit draft, grill.replace(line, "{front}{line}"))
  }

  expect prices(draft).replace("Pho 5, ", "") == as_typed.replace(was, "8.75")
}

test "it stays while a dish is typed above it a key at a time, with Enter first or last" {
  (line, new) = (each("Satay", "Add ham"), "Pho ..... 5")
  var draft = worked_on()
  is_enter_first = each(true, false)
  for size in 0..=new.size {
    retype(
      edit draft,
      grill.replace(line, "{new[..size]}{if is_enter_first { "\n" } else { "" }}{line}"),
    )
  }

  retype(edit draft, grill.replace(line, "{new}\n{line}"))
  choose_all(edit draft)
  expect prices(draft).replace("Pho 6, ", "") == as_typed
}
