import ./draft { Draft }
import ./following { retype }
import ./helpers { ids_in, items_in, symbol_notices, typed }

const lotus = """
  Lotus

  CURRIES - all 12
  Massaman
  Duck ..... 18

  MAINS
  Satay ..... 13
    add ham 14, egg 14
  Hawaiian
  ham, pineapple 16
  Larb
  17
  Burger ..... 12 (add bacon 2)
  add kale +2, corn +2, yam +3
  Wings ..... 21/22
  """

fn Draft.chosen(self) -> List<Text> {
  items_in(self).filter(item => @raise.chosen.has(item.spot)).map(item => item.name)
}

// Every other thing has a symbol, is chosen and has a new price of her own, and the rest are
// renamed.
fn worked_on(first: Int) -> Draft {
  var draft = typed(lotus)
  for at, entry in draft.outline().entries {
    spot = entry.spot
    if at % 2 == first {
      draft.correct(Correction { spot, field: :symbols, was: "", now: "†" })
      draft.choose([spot], true)
      draft.set_new_price(spot, "{30 + at}")
    } else {
      draft.correct(Correction { spot, field: :name, was: entry.fields.name, now: "Dish {at}" })
    }
  }

  draft
}

fn Draft.type_before(edit self, at: Size, line: Str, keys: Str) {
  var lines = @lines.map(it => it.text), front = ""
  for key in keys.chars {
    if key == '<' { front.truncate(front.size - 1) } else { front.push_char(key) }
    lines[at] = "{front}{line}"
    retype(edit self, lines.join("\n"))
  }
}

fn Draft.part(edit self, at: Size, line: Str) {
  var lines = @lines.map(it => it.text)
  lines[at] = "{lines[at].trim_suffix(line)}\n{line}"
  retype(edit self, lines.join("\n"))
}

test "typing at the start of any line and then Enter is just like Enter and then typing" {
  set_time_limit(120s)
  lines = lotus.lines()
  at = each(0, 2, 3, 4, 6, 7, 8, 9, 10, 11, 12, 13, 14, 15)

  // A < is a backspace.
  (keys, new) = each(("Pho ... 5", "Pho ... 5"), ("A 1<<<Po<ho 13", "Pho 13"), ("add 2", "add 2"))
  var draft = worked_on(each(0, 1))
  var plain = copy draft
  draft.type_before(at, lines[at], keys)
  draft.part(at, lines[at])
  for front in ["", new] {
    retype(edit plain, (lines[..at] + [front] + lines[at..]).join("\n"))
  }

  expect draft.text() == plain.text() and draft.lines[at + 1].id == at + 1
  expect items_in(draft).map(it => (it.name, it.symbols, it.new_asking))
    == items_in(plain).map(it => (it.name, it.symbols, it.new_asking))
  expect draft.chosen() == plain.chosen()
  expect symbol_notices(draft) == symbol_notices(plain)
}

const grill = "GRILL\nRibs ... 6\nSatay ... 8\nWings ... 9"
const satay = "Satay ... 8"

// With this in front of it, the line is read as having a retyped price.
const pasted = "Pho ... 5 (hot) "

fn chosen_satay() -> Draft {
  var draft = typed(grill)
  draft.choose([Spot { line: 3 }], true)
  draft
}

test "the new dish gets no work, even if it's just like the old one" {
  var draft = chosen_satay()
  draft.type_before(2, satay, satay)
  draft.part(2, satay)
  expect draft.lines[3].id == 3 and draft.raise.chosen == [Spot { line: 3 }]
}

test "a line that was renamed at its start keeps its work too" {
  var draft = chosen_satay()
  draft.type_before(2, satay, "Beef ")
  draft.correct(Correction { spot: Spot { line: 3 }, field: :symbols, was: "", now: "†" })
  draft.type_before(2, "Beef {satay}", "Pho ... 5")
  draft.part(2, "Beef {satay}")
  expect draft.chosen() == ["Beef Satay"] and symbol_notices(draft) == []
  expect items_in(draft).filter(it => it.symbols == ["†"]).map(it => it.name) == ["Beef Satay"]
}

test "other work can come before the Enter" {
  var draft = chosen_satay()
  retype(edit draft, grill.replace(satay, "{pasted}{satay}"))
  retype(edit draft, draft.text().replace("Ribs ... 6", "Ribs ... 7"))
  draft.choose([Spot { line: 4 }], true)
  is_wanted = each(true, false)
  if not is_wanted { draft.choose([Spot { line: 3 }], false) }
  draft.part(2, satay)
  expect draft.chosen() == if is_wanted { ["Satay", "Wings"] } else { ["Wings"] }
}

test "Enter doesn't choose a price that was retyped meanwhile, even if it was changed back" {
  var draft = typed("GRILL\nRibs ... 6\nLarb\n17")
  draft.choose([Spot { line: 2 }, Spot { line: 3 }], true)
  draft.type_before(2, "Larb", "Pho")
  (price, chosen) = each(("6", "Larb"), ("17", "Ribs"))
  text = draft.text()
  for version in [text.replace(price, "30"), text] { retype(edit draft, version) }
  draft.part(2, "Larb")
  expect draft.chosen() == [chosen]
}

test "a line that's cut, pasted in front of another and parted from it keeps its own work" {
  var draft = chosen_satay()
  for lines in ["Ribs ... 6", "{satay}Ribs ... 6", "{satay}\nRibs ... 6"] {
    retype(edit draft, "GRILL\n{lines}\nWings ... 9")
  }

  expect ids_in(draft) == [1, 3, 2, 4] and draft.chosen() == ["Satay"]
}

test "a line that was given a number at its start leaves every choice as it was" {
  var draft = chosen_satay()
  draft.choose([Spot { line: 2 }], true)
  retype(edit draft, grill.replace(satay, "12. {satay}"))
  draft.type_before(2, "12. {satay}", "Pho ... 5")
  draft.part(2, "12. {satay}")
  expect draft.chosen() == ["Ribs", "12. Satay"]
}

test "a price that was chosen since she last typed at the start of its line stays chosen" {
  (keys, line, name) = each(("x<", satay, "Satay"), ("Beef ", "Beef {satay}", "Beef Satay"))
  var draft = typed(grill)
  draft.type_before(2, satay, keys)
  draft.choose([Spot { line: 3 }], true)
  retype(edit draft, draft.text().replace(line, "{pasted}{line}"))
  draft.part(2, line)
  expect draft.chosen() == [name]
}
