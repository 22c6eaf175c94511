import ./draft { Draft }
import ./following { choose_role, retype }
import ./helpers { items_in, typed }
import ./reading/scans { Line }
import ./rules/menu { Item }

fn priced_items(draft: Draft) -> List<Item> {
  items_in(draft).filter(item => item.asking is :prices(_))
}

fn all_chosen(text: Str) -> Draft {
  var draft = typed(text)
  draft.choose(priced_items(draft).map(item => item.spot), true)
  draft
}

fn unchosen(draft: Draft) -> List<Text> {
  priced_items(draft).filter(item => not draft.raise.chosen.has(item.spot)).map(item => item.name)
}

const lotus = """
  Lotus

  SOUPS
  All 11
  Pho

  CURRIES - all 12
  Massaman

  MAINS
  Satay ..... 13
    add ham 14, egg 15
  Hawaiian
  ham, pineapple 16
  Larb
  17
  Lemonade
  Small 18
  Large 19
  Wings ..... 21/22
  """

// Each price in that menu, and what it's the price of.
const owners: List<(Text, Text)> = [
  ("11", "SOUPS"), ("12", "CURRIES"), ("13", "Satay"), ("14", "Add ham"), ("15", "Add egg"),
  ("16", "Hawaiian"), ("17", "Larb"), ("18", "Lemonade"), ("19", "Lemonade"), ("22", "Wings"),
]

test "wherever a price is typed, it's no longer chosen once it's retyped" {
  (price, owner) = each(owners)
  var draft = all_chosen(lotus)
  first_edit = each(lotus, "", lotus.replace(price, ""), lotus.replace(price, "3"))
  for text in [first_edit, lotus.replace(price, "30")] { retype(edit draft, text) }
  expect unchosen(draft).has(owner)

  draft.choose(priced_items(draft).map(item => item.spot), true)
  retype(edit draft, "{draft.text()}\nRice ..... 2")
  expect unchosen(draft) == ["Rice"]
}

test "a price is still chosen after any line is cut and pasted back, or typed under it" {
  lines = lotus.lines()
  at = each(2..lines.size)
  (above, below) = (lines[..at].join("\n"), lines[at + 1..].map(line => "\n{line}").join(""))
  var draft = all_chosen(lotus)
  for middle in each([""], ["\n"], ["\n{lines[at]}\n1", "\n{lines[at]}\n12"]) {
    retype(edit draft, "{above}{middle}{below}")
  }

  retype(edit draft, lotus)
  expect unchosen(draft) == []
}

test "a dish that's left out for a while is still chosen, unless its price was retyped" {
  (price, is_retyped) = each(("13", false), ("30", true))
  var draft = all_chosen(lotus)
  satay =
    draft.lines.first_where(line => line.text.starts_with("Satay"))?.id else panic("it's there")
  choose_role(edit draft, satay, :skip)
  retype(edit draft, lotus.replace("13", price).replace("Lotus", "Lotus Cafe"))
  choose_role(edit draft, satay, :dish)
  expect unchosen(draft) == if is_retyped { ["Satay"] } else { [] }
}

test "a line that was cut in a draft from before choices were paused comes back chosen" {
  cut = Line { id: 2, text: "Soup 5" }
  var draft = Draft { lines: [Line { id: 1, text: "Larb ... 9" }], deleted: [cut], next_id: 3 }
  draft.choose([Spot { line: 2 }], true)
  retype(edit draft, "Larb ... 9\nSoup 5")
  expect unchosen(draft) == ["Larb"]
}

test "a price that's retyped isn't chosen even if it's changed back" {
  (price, owner) = each(owners)
  var draft = all_chosen(lotus)
  for text in [lotus.replace(price, each("30", "1")), lotus] { retype(edit draft, text) }
  expect unchosen(draft) == [owner]
}

test "nor is one that's retyped as it was in an older version, where it was chosen" {
  var draft = all_chosen("GRILL\nRibs ... 6\nSatay ... 8\nWings ... 9")
  for price in ["10", "1", "", "8"] {
    retype(edit draft, "GRILL\nRibs ... 7\nSatay ... {price}\nWings ... 9")
  }

  expect unchosen(draft) == ["Ribs", "Satay"]
}

test "a price stays chosen while the words on its line are retyped" {
  word = each("SOUPS", "CURRIES", "Satay", "egg", "pineapple", "Larb", "Small", "Wings")
  var draft = all_chosen(lotus)
  for kept in reverse 0..word.size { retype(edit draft, lotus.replace(word, word[..kept])) }
  for kept in 1..=word.size { retype(edit draft, lotus.replace(word, word[..kept])) }
  retype(edit draft, lotus.replace("Satay", "Satay 65").replace("Larb", "Larb Gai"))
  expect unchosen(draft) == []
}

test "a choice stays with its extra when others on its line come, go or move" {
  (extras, others) = each(
    ("egg 2, ham 2", ["Add egg"]),
    ("ham 2", []),
    ("kale 2, ham 2, egg 2", ["Add kale", "Add egg"]),
    ("egg 2", ["Add egg"]),
    ("hams 2, egg 2", ["Add egg"]),
    ("ham 3, egg 2", ["Add ham", "Add egg"]),
  )
  var draft = all_chosen("GRILL\nSatay ... 8\nAdd ham 2, egg 2")
  draft.choose([Spot { line: 3, part: 2 }], false)
  retype(edit draft, "GRILL\nSatay ... 8\nAdd {extras}")
  expect unchosen(draft) == others.map(name => "{name}")
}
