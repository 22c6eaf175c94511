import ../helpers { shown }

test "lines that differ only in a final number are names, and share their heading's price" {
  expect shown("Lotus\n\nCOMBOS $12\nCombo 1\nCombo 2\nCombo 3 ..... 14\nDuck 18")
    == ["# COMBOS", "Combo 1, 12", "Combo 2, 12", "Combo 3, 14", "Duck, 18"]
}
