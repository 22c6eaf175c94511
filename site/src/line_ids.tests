import ./draft { Correction }
import ./following { choose_role, retype }
import ./helpers { ids_in, typed }
import ./rules/menu { Spot }

test "a line that's retyped keeps its own id, even if another was just like it" {
  var draft = typed("SOUPS\nChicken 5\nCURRIES\nChicken 5")
  retype(edit draft, "SOUPS\nBeef 6\nCURRIES\nChicken 5")
  expect ids_in(draft) == [1, 2, 3, 4]
}

test "a line that's cut and pasted keeps its corrections" {
  var draft = typed("Larb 9\nSoup 5")
  draft.correct(Correction { spot: Spot { line: 1 }, field: :price, was: "9", now: "10" })
  retype(edit draft, "Soup 5")
  retype(edit draft, "Soup 5\nLarb 9")
  expect ids_in(draft) == [2, 1]
  expect draft.corrected(Spot { line: 1 }, :price, "9") == "10"
}

test "a correction doesn't jump to a line that's just like its own, when both are cut and pasted" {
  text = "SOUPS\nChicken 5\nCURRIES\nChicken 5"
  var draft = typed(text)
  draft.correct(Correction { spot: Spot { line: 4 }, field: :price, was: "5", now: "12" })
  retype(edit draft, "")
  retype(edit draft, text)
  expect draft.lines.map(line => draft.corrected(Spot { line: line.id }, :price, "5"))
    == ["5", "5", "5", "12"]
}

test "a line that's pasted without its twin doesn't get that one's corrections" {
  var draft = typed("SOUPS\nChicken 5\nCURRIES\nChicken 5")
  draft.correct(Correction { spot: Spot { line: 2 }, field: :symbols, was: "", now: "GF" })
  retype(edit draft, "")
  retype(edit draft, "CURRIES\nChicken 5")
  expect draft.corrected(Spot { line: draft.lines[1].id }, :symbols, "") == ""
}

test "nor does one that was cut at another time" {
  (soups, curries) = ("SOUPS\nChicken 5\n", "CURRIES\nChicken 5\n")
  var draft = typed("{soups}{curries}")
  draft.choose([Spot { line: 2 }], true)
  for text in [each(soups, curries), "", curries] { retype(edit draft, text) }
  expect ids_in(draft)[..2] == [3, 4]
}

test "after any lines are cut and pasted back, the same ones are chosen" (
  lines: List<(Bool, Bool)>,
  cut: (u8, u8),
) {
  texts: List<Text> = ["TOP"] + lines.map(line => if line.0 { "Larb 9" } else { "Soup 5" })
  var draft = typed(texts.join("\n"))
  for at, line in lines { draft.choose([Spot { line: at + 2 }], line.1) }
  from = 1 + cut.0 % texts.size
  to = min(from + cut.1, texts.size)
  retype(edit draft, (texts[..from] + texts[to..]).join("\n"))
  retype(edit draft, texts.join("\n"))
  expect draft.lines[1..].map(line => draft.raise.chosen.has(Spot { line: line.id }))
    == lines.map(line => line.1)
}

// Each section has the same two lines. One that has no place is left out of the new version.
data Part { is_chosen: Bool, place: u8?, is_edited: Bool }

fn section_text(number: Int, dish: Str) -> Text { "\nSECTION {number}\n{dish} {number}\nChicken 5" }

test "in a new version of the menu, a line has the work that was done in its own section" (
  parts: [Part; 4],
  is_cleared_first: Bool,
) {
  numbers = [0, 1, 2, 3]
  var draft = typed("Joe's\n{numbers.map(at => section_text(at, "Pho")).join("\n")}")
  twins = draft.lines.filter(line => line.text == "Chicken 5")
  for at, part in parts { draft.choose([Spot { line: twins[at].id }], part.is_chosen) }

  kept = numbers.filter(at => parts[at].place is not none).sorted_by(at => parts[at].place else 0)
  sections = kept.map(at => section_text(at, if parts[at].is_edited { "Larb" } else { "Pho" }))
  if is_cleared_first { retype(edit draft, "") }
  retype(edit draft, "{each("Joe's", "Joe's Place")}\n{sections.join("\n")}")
  pasted = draft.lines.filter(line => line.text == "Chicken 5")
  expect pasted.map(line => draft.raise.chosen.has(Spot { line: line.id }))
    == kept.map(at => parts[at].is_chosen)
}

test "after any edits, the text is what was typed and no two lines share an id" (
  edits: List<List<Bool?>>,
) {
  var draft = Draft {}
  for picks in edits {
    text = picks
      .map(pick => match pick {
        none => ""
        some(true) => "Larb"
        some(false) => "Soup\r"
      })
      .join("\n")
    retype(edit draft, text)
    draft.choose([Spot { line: draft.lines[0].id }], true)
    expect draft.text() == text
    ids = (draft.lines + draft.deleted).map(line => line.id)
    expect Set.of(ids).size == ids.size
  }
}

const starters =
  "Lotus\n\nSTARTERS\nRolls ... 6\nSatay - pork ... 8\nWings ... 9\n\nLarb ... 7\n\nPho ... 5"

// The texts on the way from one to another, by backspacing to where they differ and typing the
// rest.
fn by_keys(from: Str, to: Str) -> List<Text> {
  var same = 0
  while from.get(same) == to.get(same) and same < from.size { same += 1 }
  erased: List<Text> = List.filled_by(from.size - same, at => from[..from.size - at - 1])
  erased + List.filled_by(to.size - same, at => "{to[..same + at + 1]}")
}

test "a line that changes between two that don't is the same line, however it's changed" {
  lines = starters.lines().map(line => "{line}")
  at = each(0, 2, 3, 4, 5, 7, 9)
  new = each("{lines[at]}0", "{lines[at][..2]}x{lines[at][2..]}", "Fish ... 4")
  var draft = typed(starters), edited = copy lines
  ids = ids_in(draft)
  if each(true, false) { choose_role(edit draft, ids[at], :dish) }
  for text in each([new], by_keys(lines[at], new)) {
    edited[at] = text
    retype(edit draft, edited.join("\n"))
  }

  expect ids_in(draft) == ids
}

test "in a new version, just the lines that changed between two that didn't keep their ids" (
  is_changed: [Bool; 10],
) {
  lines = starters.lines()
  changes = List.filled_by(lines.size, at => is_changed[at] and lines[at] != "")
  var draft = typed(starters)
  ids = ids_in(draft)
  retype(
    edit draft,
    List.filled_by(lines.size, at => "{lines[at]}{if changes[at] { "0" } else { "" }}").join("\n"),
  )
  for at in 0..lines.size {
    is_beside_change = (at > 0 and changes[at - 1]) or changes.get(at + 1) == true
    if changes[at] and is_beside_change {
      expect not ids.has(draft.lines[at].id)
    } else if lines[at] != "" {
      expect draft.lines[at].id == ids[at]
    }
  }
}

test "a line that's cut, and leaves a blank, keeps its id where it's pasted" {
  var draft = typed("Larb 9\nSoup 5\nPho 6")
  draft.choose([Spot { line: 2 }], true)
  for text in ["Larb 9\n\nPho 6", "Larb 9\n\nPho 6\nSoup 5"] { retype(edit draft, text) }
  expect ids_in(draft)[3] == 2 and draft.raise.chosen == [Spot { line: 2 }]
}

test "a menu that's typed out again from the top gets its work back" {
  text = "TACOS all 3\nPollo\nPollo Asado\nFish ... 12"
  var draft = typed(text)
  for id in 2..=4 { choose_role(edit draft, id, :dish) }
  draft.choose([Spot { line: 4 }], true)
  for keys in by_keys("", text) { retype(edit draft, keys) }
  expect ids_in(draft) == [1, 2, 3, 4] and draft.raise.chosen == [Spot { line: 4 }]
}

test "where every line is between blanks, work doesn't slip onto the next dish" {
  var draft = typed("GRILL\n\nRibs 6\n\nSatay 8\n\nWings 9\n\nDRINKS")
  retype(edit draft, "GRILL\n\nCorn 3\n\nRibs 7\n\nSatay 9\n\nWings 10\n\nDRINKS")
  expect not ids_in(draft).any(id => id is 3 | 5 | 7)
}
