import ./helpers { typed }

test "a correction lapses when what it corrected has changed" {
  var draft = typed("Larb\n9")
  draft.correct(Correction { spot: Spot { line: 1 }, field: :price, was: "9", now: "10" })
  expect draft.corrected(Spot { line: 1 }, :price, "12") == "12"
}
