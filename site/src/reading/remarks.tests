import ../helpers { pick, read, shown, typed }

// Lines of extras, with an @ where a name's remark may go.
const remarked: List<Text> = [
  "Add shrimp@ 8", "Add shrimp@ $8", "Add shrimp@ ..... 8", "Add shrimp@ - 8", "Add shrimp@ ($8)",
  "Add 2 eggs@ 3 each", "Shrimp@ +8", "Sub tofu@ for 2", "Brown rice@ add $1",
  "Extra cheese@ 1.50/2.50", "Extra cheese@\t1\t2", "Extra cheese@ 1.50, 2.50",
  "Extra cheese@ sm 1 lg 2", "Add Chicken 65@ ..... 4", "Add ham@ 4 or shrimp@ 6",
  "Add ham@ 4, shrimp@ for 6", "Add ham@ 4  shrimp@ 6", "Greek 10/12, add feta@ 2",
  "Greek 10/12, feta@ +2",
]

const name_remarks: List<Text> = [
  "", "5", "6 oz", "2 pcs", "serves 2", "1/2 lb", "1.5", "large", "thick cut, smoked", "about 5",
]

const closing_remarks: List<Text> = [
  "", "per topping", "to any salad", "in any salad", "for any pizza", "dinner only", "up to 3",
  "per 2 oz", "on any 2 salads", "limit 2 per order", "until 11 am", "per slice (max 3)",
  "for 5 pieces", "only on weekends",
]

test "a remark on an extra is shown, and changes neither its price nor the number of extras" (
  picks: [u8; 4],
  has_mark: Bool,
) {
  line = pick(remarked, picks[0])
  (inner, closing) = (pick(name_remarks, picks[1]), pick(closing_remarks, picks[2]))
  mark = if has_mark { "†" } else { "" }
  brackets = if inner == "" { "" } else { " ({inner})" }
  ending = if closing == "" { "" } else { "{pick([" ", ", ", " - "], picks[3])}{closing}" }
  menu = "Tony's\n\nPIZZA   Small   Large\nCheese ..... 10  14\n"
  plain = read(typed("{menu}{line.replace("@", mark)}")).1.items()
  items = read(typed("{menu}{line.replace("@", "{brackets}{mark}")}{ending}")).1.items()

  var expected = plain
  for edit extra in expected {
    if extra.spot.part > 0 { extra.description = inner }
  }

  edit last = expected[expected.size - 1]
  expect last.spot.part > 0 and last.asking is :prices(_)
  last.description = [inner, closing].filter(text => text != "").join(", ")
  expect items == expected
}
