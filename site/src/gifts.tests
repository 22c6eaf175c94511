import ./draft { Correction, Draft }
import ./following { choose_role, retype }
import ./helpers { items_in, symbol_notices, type_in, typed }
import ./reading/roles { Role }

fn Draft.told(self) -> List<Text> { symbol_notices(self).map(notice => notice.text()) }

fn Draft.marked(self) -> List<Text> {
  items_in(self).filter(item => item.symbols.has("†")).map(item => item.name)
}

fn with_warning(text: Str, name: Str) -> Draft {
  var draft = typed(text)
  type_in(edit draft, name, :symbols, "†")
  draft
}

const grill = "GRILL\nRibs ... 6\nSatay ... 8\nWings ... 9"

test "a symbol that's lost again after it was dismissed and came back is named again" {
  var draft = with_warning(grill, "Satay")
  for _ in 0..2 {
    retype(edit draft, "")
    expect draft.told() == ["Satay's † is no longer on the menu."]
    draft.dismiss(symbol_notices(draft)[0])
    retype(edit draft, "Joe's")
    expect draft.told() == []
    retype(edit draft, grill)
  }
}

test "the notice ends when she gives the symbol again, in her text or in its field" {
  var draft = with_warning(grill, "Satay")
  retype(edit draft, "GRILL\nRibs ... 7\nSatay ... 10\nWings ... 9")
  expect draft.told().size == 1
  if each(true, false) {
    type_in(edit draft, "Satay", :symbols, "†")
  } else {
    retype(edit draft, draft.text().replace("Satay", "Satay†"))
  }

  expect draft.told() == []
}

test "what she does in the steps themselves needs no notice" {
  var draft = with_warning(grill, "Satay")
  retype(edit draft, "{grill}\nCorn ... 3")
  draft.correct(Correction { spot: Spot { line: 3 }, field: :name, was: "Satay", now: "Skewers" })
  expect draft.told() == []
  for role in [Role.skip, Role.dish] {
    choose_role(edit draft, 3, role)
    expect draft.told() == []
  }

  type_in(edit draft, "Satay", :symbols, "")
  retype(edit draft, "")
  expect draft.told() == []
}

test "a symbol that passes to a dish of the same name in another section is named" {
  var draft = with_warning("SOUPS\nChicken ... 5\n\nCURRIES\nChicken ... 5", "Chicken")
  retype(edit draft, "HOT CURRIES\nChicken ... 5")
  expect draft.told() == ["The † given to Chicken (SOUPS) is now on Chicken (HOT CURRIES)."]
}

test "a saved symbol is named if its line is no longer read as it was then" {
  var draft = typed(grill)
  draft.correct(Correction { spot: Spot { line: 3 }, field: :symbols, was: "V", now: "V †" })
  expect draft.told() == ["Satay's † is no longer on the menu."]
}

test "a symbol stays with its extra when others on its line move, and is named if that goes" {
  var draft = with_warning("GRILL\nSatay ... 8\nAdd sauce 1, rice 2", "Add sauce")
  retype(edit draft, "GRILL\nSatay ... 8\nAdd rice 2, sauce 1")
  expect draft.marked() == ["Add sauce"] and draft.told() == []
  retype(edit draft, "GRILL\nSatay ... 8\nAdd rice 2, egg 1, ham 1")
  expect draft.marked() == [] and draft.told() == ["Add sauce's † is no longer on the menu."]
}

// Lines for editing a menu at random. None has a †, so each one on the menu was added.
const edits: List<Text> = [
  "",
  "GRILL",
  "SOUPS all 5",
  "Satay ... 8",
  "Satay ... 9",
  "Satay* ... 8",
  "Satai ... 8",
  "Satay",
  "Wings ... 9",
  " ... 8",
  "  with lime",
  "Add sauce 1",
  "Add sauce 1, rice 2",
  "Add rice 2, sauce 1",
]

type Edit =
  | change(u8, u8)
  | insert(u8, u8)
  | delete(u8)
  | move(u8, u8)
  | split(u8, u8)
  | join(u8)
  | give(u8)
  | dismiss

fn Draft.edited(self, edit_made: Edit) -> Text {
  var lines = @lines.map(line => line.text)
  match edit_made {
    :change(at, to) => lines[at % @lines.size] = edits[to % edits.size]
    :insert(at, to) => lines.insert(at % @lines.size, edits[to % edits.size])
    :delete(at) => _ = lines.remove(at % @lines.size)
    :move(at, to) => {
      line = lines.remove(at % @lines.size)
      lines.insert(to % @lines.size, line)
    }
    :split(at, place) => {
      line = lines.remove(at % @lines.size)
      cut = place % (line.size + 1)
      lines.insert(at % @lines.size, "{line[..cut]}\n{line[cut..]}")
    }
    :join(at) if lines.size > 1 => {
      line = lines.remove(1 + at % (@lines.size - 1))
      lines[at % (@lines.size - 1)].add(line)
    }
    else => {}
  }

  lines.join("\n")
}

test "no edit takes a symbol from a name, or gives it to another, with no notice" (
  steps: [Edit; 12],
) {
  var draft = with_warning("{grill}\nAdd sauce 1, rice 2", "Satay")
  type_in(edit draft, "Add sauce", :symbols, "†")
  for step in steps {
    items = items_in(draft)
    if step is :give(at) and not items.is_empty() and items[at % items.size].name != "" {
      type_in(edit draft, items[at % items.size].name, :symbols, "†")
    } else if step is :dismiss {
      for notice in symbol_notices(draft) { draft.dismiss(notice) }
      expect draft.told() == []
    }

    (before, known) = (draft.marked(), symbol_notices(draft))
    gave = known.map(notice => notice.gift.name) + draft.strays.map(gift => gift.name)
    retype(edit draft, draft.edited(step))
    (after, notices) = (draft.marked(), symbol_notices(draft))
    for name in before {
      // One that she has already been told of goes by the name that she gave it to.
      was_told = known.any(notice => notice.now_on?.name == name)
      expect after.has(name) or was_told or notices.any(notice => notice.gift.name == name)
    }

    for name in after {
      expect before.has(name) or gave.has(name) or notices.any(it => it.now_on?.name == name)
    }
  }
}
