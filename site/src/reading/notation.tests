import ../helpers { listed }

test "a sign, or a capital at the end of a name, marks its dish if the key explains it" {
  menu = """
    Lotus

    MAINS
    Satay~ ..... 12
    Pad Thai V ..... 11
    Larb° ..... 10
    Egg Roll (1) ..... 3

    ~ = contains peanuts
    V = vegan
    ° = spicy
    """
  expect listed(menu) == [
    "Satay, 12 [Contains peanuts]",
    "Pad Thai, 11 [Vegan]",
    "Larb, 10 [Spicy]",
    "Egg Roll (1), 3",
  ]
  expect listed("Lotus\n\nMAINS\nWings ~ 9\nSteak Henry V ..... 20")
    == ["Wings, 9", "Steak Henry V, 20"]
}
