import ./conversion { menu_of }
import ./draft { Correction, Draft }
import ./reading/roles { Role }

fn Draft.menu(self) -> Menu { menu_of(@outline(), self) }

fn Draft.told(self) -> List<Text> { @notices(@menu()).map(notice => notice.text()) }

// Types in the Symbols field of the first thing that has this name.
fn Draft.give(edit self, name: Str, symbols: Str) {
  entry =
    @outline().entries.first_where(it => it.fields.name == name) else panic("it's on the menu")
  @correct(Correction {
    spot: entry.spot,
    field: :symbols,
    was: entry.fields.symbols,
    now: symbols,
  })
}

fn with_warning(text: Str, name: Str) -> Draft {
  var draft = Draft {}
  draft.retype(text)
  draft.give(name, "†")
  draft
}

const grill = "GRILL\nRibs ... 6\nSatay ... 8\nWings ... 9"

test "a symbol that's lost again after it was dismissed and came back is named again" {
  var draft = with_warning(grill, "Satay")
  for _ in 0..2 {
    draft.retype("")
    expect draft.told() == ["Satay's † is no longer on the menu."]
    draft.dismiss(draft.notices(draft.menu())[0])
    draft.retype("Joe's")
    expect draft.told() == []
    draft.retype(grill)
  }
}

test "the notice ends when she gives the symbol again, in her text or in its field" {
  var draft = with_warning(grill, "Satay")
  draft.retype("GRILL\nRibs ... 7\nSatay ... 10\nWings ... 9")
  expect draft.told().size == 1
  if each(true, false) {
    draft.give("Satay", "†")
  } else {
    draft.retype(draft.text().replace("Satay", "Satay†"))
  }

  expect draft.told() == []
}

test "what she does in the steps themselves needs no notice" {
  var draft = with_warning(grill, "Satay")
  draft.retype("{grill}\nCorn ... 3")
  draft.correct(Correction { spot: Spot { line: 3 }, field: :name, was: "Satay", now: "Skewers" })
  expect draft.told() == []
  for role in [Role.skip, Role.dish] {
    draft.choose_role(3, role)
    expect draft.told() == []
  }

  draft.give("Satay", "")
  draft.retype("")
  expect draft.told() == []
}

test "a symbol that passes to a dish of the same name in another section is named" {
  var draft = with_warning("SOUPS\nChicken ... 5\n\nCURRIES\nChicken ... 5", "Chicken")
  draft.retype("HOT CURRIES\nChicken ... 5")
  expect draft.told() == ["The † given to Chicken (SOUPS) is now on Chicken (HOT CURRIES)."]
}

test "a saved symbol is named if its line is no longer read as it was then" {
  var draft = Draft {}
  draft.retype(grill)
  draft.correct(Correction { spot: Spot { line: 3 }, field: :symbols, was: "V", now: "V †" })
  expect draft.told() == ["Satay's † is no longer on the menu."]
}
