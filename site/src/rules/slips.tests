import ../conversion { card_for, card_of }
import ../helpers { kept, raised }

// Raises the lines with these numbers by 1, and gives what has slipped once the text is `later`.
fn slipped(menu: Str, chosen: [Int], later: Str) -> List<Text> {
  var draft = raised(menu, 100)
  draft.raise.chosen.retain(spot => chosen.has(spot.line))
  draft = kept(draft)
  watches = draft.kept?.watches else panic("it was kept")
  expect slips_among(watches, tags_on(card_of(draft.outline(), draft))) == []
  slips_among(watches, tags_on(card_for(later))).map(slip => slip.label.text())
}

test "a slip goes by section, name and size" {
  menu = "SOUPS (cup/bowl)\nPho ... 5/6\n  add egg 1\nMiso ... 3/4\n\nCURRIES all 5\nPho\nadd egg 1"
  all = [1, 2, 3, 4, 6, 7, 8]
  expect slipped(menu, all, menu) == [
    "Pho (SOUPS, Cup)", "Pho (SOUPS, Bowl)", "Pho: Add egg (SOUPS)", "Miso (SOUPS, Cup)",
    "Miso (SOUPS, Bowl)", "Pho (CURRIES)", "Add egg (CURRIES)",
  ]

  expect slipped(menu, [4], menu) == ["Miso (SOUPS, Cup)", "Miso (SOUPS, Bowl)"]
  expect slipped(menu, all, "SOUPS (cup/bowl)\nPho ... 6/6\nMiso ... 2/3") == ["Pho (SOUPS, Bowl)"]
  expect slipped(menu, all, "NOODLES\nPho ... 5\n\nSOUPS (cup/bowl)\nRamen ... 3/4") == []
  expect slipped(menu, all, "SOUPS (cup/bowl)\nPho ... 5/6/7") == []
}

fn bowls(prices: [Int]) -> Text { "BOWLS\n{prices.map(it => "Chicken ... {it}").join("\n")}" }

test "namesakes neither hide a slip nor seem to be one" {
  (alike, apart) = (bowls([12, 12]), bowls([12, 13]))
  expect slipped(alike, [3], alike).size == 1
  expect slipped(alike, [3], bowls([13, 12])).size == 0
  expect slipped(alike, [3], bowls([12])).size == 1
  expect slipped(alike, [2, 3], bowls([13, 12])).size == 1
  expect slipped(apart, [2], apart).size == 1
  expect slipped(apart, [2, 3], apart).size == 2
}
