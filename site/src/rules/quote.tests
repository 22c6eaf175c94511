import ./menu { Asking, Cents }

fn asking(amounts: [Cents]) -> Asking {
  if amounts.is_empty() { :blank } else { :prices(amounts.map(cents => Price.amount(cents))) }
}

fn soups(amounts: [Cents], sizes: [Text] = []) -> Item {
  Item { spot: Spot { line: 1 }, name: "Soups", asking: asking(amounts), sizes }
}

fn soup(amounts: [Cents], sizes: [Text] = []) -> Item {
  Item { spot: Spot { line: 2 }, name: "Tom Yum", asking: asking(amounts), sizes }
}

test "a dish's own price beats its section's, even when it's lower" {
  expect judge(soup([500]), soups([900])) is :quoted(Quote { prices: [:amount(500)], .. })
  expect judge(soup([]), soups([900])) is :quoted(Quote { prices: [:amount(900)], .. })
}

test "a dish is held when its prices and sizes differ in number" {
  expect judge(soup([900, 1300]), soups([])) == :held(:miscount(2, 1))
  expect judge(soup([500, 800, 1200]), soups([], ["Cup", "Bowl"])) == :held(:miscount(3, 2))
  expect judge(soup([]), soups([900], ["Cup", "Bowl"])) == :held(:miscount(1, 2))
  expect judge(soup([]), soups([])) == :held(:no_price)
}

test "a section's prices never stand in for a dish's own that don't fit" {
  heading = soups([900, 1300], ["Cup", "Bowl"])
  expect judge(soup([1500]), heading) == :held(:miscount(1, 2))
  expect judge(Item { ..soup([]), asking: :unreadable }, heading) == :held(:unreadable_price)
}

test "a dish's own sizes beat its section's, but can't borrow its prices" {
  heading = soups([900, 1300], ["Cup", "Bowl"])
  expect judge(soup([1500], ["Pot"]), heading) is :quoted(Quote { sizes: ["Pot"], .. })
  expect judge(soup([], ["Bowl", "Cup"]), heading) == :held(:other_sizes)
}

test "an extra has one price for every size, or else one for each" {
  sizes: List<Text> = ["Cup", "Bowl"]
  expect judge_extra(soup([]), sizes) is :quoted(Quote { prices: [], .. })
  expect judge_extra(soup([200]), sizes) is :quoted(Quote { sizes: [""], .. })
  expect judge_extra(soup([200, 300]), sizes) is :quoted(Quote { sizes: ["Cup", "Bowl"], .. })
  expect judge_extra(soup([200, 300], ["Bowl", "Pot"]), sizes)
    is :quoted(Quote { sizes: ["Bowl", "Pot"], .. })
  expect judge_extra(soup([200, 300, 400]), sizes) == :held(:miscount(3, 2))
}

test "an extra is held if it has no name, or a price that can't be read" {
  expect judge_extra(Item { ..soup([200]), name: " " }, [""]) == :held(:no_name)
  expect judge_extra(Item { ..soup([]), asking: :unreadable }, [""]) == :held(:unreadable_price)
}

test "a dish that names its section's sizes, or the only sizes, shares its section's prices" {
  sizes: List<Text> = ["Cup", "Bowl"]
  for heading in [soups([900, 1300], sizes), soups([900, 1300])] {
    expect judge(soup([], sizes), heading)
      is :quoted(Quote { sizes: ["Cup", "Bowl"], prices: [:amount(900), :amount(1300)], .. })
  }
}
