fn typed(text: Str) -> Draft {
  var draft = Draft {}
  draft.retype(text)
  draft
}

fn Draft.ids(self) -> List<Int> { @lines.map(line => line.id) }

test "a line keeps its id unless it's retyped, even if another is just like it" {
  var draft = typed("SOUPS\nChicken 5\nCURRIES\nChicken 5")
  draft.retype("SOUPS\nBeef 6\nCURRIES\nChicken 5")
  expect draft.ids() == [1, 5, 3, 4]
}

test "a line that's cut and pasted keeps its corrections" {
  var draft = typed("Larb 9\nSoup 5")
  draft.correct(Correction { spot: Spot { line: 1 }, field: :price, was: "9", now: "10" })
  draft.retype("Soup 5")
  draft.retype("Soup 5\nLarb 9")
  expect draft.ids() == [2, 1]
  expect draft.corrected(Spot { line: 1 }, :price, "9") == "10"
}

test "a correction lapses when what it corrected has changed" {
  var draft = typed("Larb\n9")
  draft.correct(Correction { spot: Spot { line: 1 }, field: :price, was: "9", now: "10" })
  expect draft.corrected(Spot { line: 1 }, :price, "12") == "12"
}

test "after any edits, the text is what was typed and no two lines share an id" (
  edits: List<List<Bool?>>,
) {
  var draft = Draft {}
  for picks in edits {
    text = picks
      .map(pick => match pick {
        none => ""
        some(true) => "Larb"
        some(false) => "Soup\r"
      })
      .join("\n")
    draft.retype(text)
    draft.choose([Spot { line: draft.lines[0].id }], true)
    expect draft.text() == text
    ids = (draft.lines + draft.deleted).map(line => line.id)
    expect Set.of(ids).size == ids.size
  }
}
