// What a dish costs when a dotted line leads straight to its price.
import ../helpers { listed, typed, verdicts }

test "the price at the end of a dotted line isn't passed over" {
  menu = """
    Lotus

    MAINS
    Pad Thai ..... $12 with shrimp $15
    Larb ..... $12 Green Curry ..... $14
    Pho ..... $12, add shrimp $3
    Soup ..... small $6 large $9
    Fish ..... $12 serves 2
    Wings ..... 6 pcs $8
    """
  expect verdicts(typed(menu))[..2] == ["Pad Thai held", "Larb held"]
  expect listed(menu) == [
    "Pho, 12",
    "Add shrimp, 3",
    "Soup, Small 6, Large 9",
    "Fish, 12 - serves 2",
    "Wings, 6 pcs 8",
  ]
}
