fn found(line: Str) -> Text {
  run = find_run(tokens_of(line)) else return "none"
  "{typed_prices(run.prices)} {run.sizes.join("/")}".trim()
}

test "several prices may be parted in several ways" {
  for prices in ["9/13", "$9 / $13", "9 | 13", "9     13", "9, 13", "9 - 13"] {
    expect found("Soup ..... {prices}") == "9/13"
  }

  expect found("Soup -/13.5/MP") == "-/13.50/MP"
}

test "prices may be labeled with their sizes" {
  expect found("Thai tea sm 3.50 lg. 5") == "3.50/5 Sm/Lg."
  expect found("Thai tea S 3 L 5") == "3/5 S/L"
  expect found("Soup ... 5 (cup) / 8 (bowl)") == "5/8 Cup/Bowl"
  expect found("Wings   6 pc 8, 12 pc 14") == "8/14 6 pc/12 pc"
  expect found("Fried rice ... tofu 11 / king prawn 13") == "11/13 Tofu/King prawn"
  expect found("Soup ... bowl 9") == "9 Bowl"
  expect found("Tea   sm ... 3  lg ... 5") == "3/5 Sm/Lg"
  expect found("Rice Bowl 9") == "9"
}

test "a number in a name or a description isn't a price" {
  expect found("Chicken 65 ..... 12") == "12"
  expect found("12. Pad Thai 13") == "13"
  expect found("1/2 Chicken 14") == "14"
  expect found("Rolls (2) 7") == "7"
  expect found("Wine 1.5 L bottle 30") == "30"
  expect found("Wings 9 - 6 pieces") == "9"
  expect found("Dinner for 2") == "none"
  expect found("2 eggs any style") == "none"
  expect found("Call 555-0142") == "none"
}

test "a description may follow the price" {
  expect found("Larb $12 minced pork") == "12"
  expect found("Larb ... 12 minced pork") == "12"
  expect found("Larb ... 12 in a bowl") == "12"
  expect found("Larb $12 - minced pork, or duck $15") == "12"
}

test "a field is read whole, or not at all" {
  expect read_asking(" ") == :blank
  expect read_asking("free") == :prices([:amount(0)])
  expect ["9/", "9.5O", "ask", "8-12", "9 or so", "-/-"].all(
    text => read_asking(text) == :unreadable
  )
}

test "prices read back as they were written" (first: u16, rest: List<u16?>) {
  prices =
    [Price.amount(first)] + rest.map(cents => cents.map(it => Price.amount(it)) else :not_offered)
  expect read_asking(typed_prices(prices)) == :prices(prices)
}
