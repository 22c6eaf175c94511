test "a raise rounds up to the next favorite ending" {
  raise = Raise { increase: :percent(8), endings: [95, 50] }
  expect raise.raised(900) == 995
  expect raise.raised(1300) == 1450
  expect raise.raised(1250) == 1350
  expect Raise { increase: :amount(0.25), endings: [0] }.raised(9990) == 10100
}

test "rounding to the nearest ending may go down, and a tie goes up" {
  raise = Raise { increase: :amount(1), endings: [0, 50], rounding: :nearest }
  expect raise.raised(920) == 1000
  expect raise.raised(925) == 1050
}

test "rounding to the nearest ending never cancels the raise" {
  raise = Raise { increase: :percent(1), endings: [95], rounding: :nearest }
  expect raise.raised(995) == 1095
  expect raise.raised(1000) == 1095
}

test "with no endings, a raise is only rounded up to a cent" {
  expect Raise { increase: :percent(5.5), endings: [] }.raised(901) == 951
}

test "only chosen amounts change, and what's free stays free" {
  (chosen, other) = (Spot { line: 1 }, Spot { line: 1, part: 1 })
  raise = Raise { increase: :amount(1), endings: [], chosen: [chosen] }
  expect raise.price_for(chosen, :amount(900)) == :amount(1000)
  expect raise.price_for(other, :amount(900)) == :amount(900)
  expect raise.price_for(chosen, :amount(0)) == :amount(0)
  expect raise.price_for(chosen, :market) == :market
}

test "a small never ends up dearer than a large" (raise: Raise, small: u16, step: u8) {
  expect raise.raised(small) <= raise.raised(Int(small) + step)
}

test "no setting changes a new price that she typed, and it counts only if it's chosen" (
  raise: Raise,
) {
  spot = Spot { line: 1 }
  was: List<Price> = [:amount(600), :amount(1000)]
  own: List<Price> = [:amount(600), :amount(1101)]
  expect Raise { ..raise, chosen: [spot] }.prices_for(spot, was, :prices(own)) == own
  expect Raise { ..raise, chosen: [] }.prices_for(spot, was, :prices(own)) == was
}

test "a new price that's refused leaves every size to be calculated" {
  spot = Spot { line: 1 }
  typed = each(Asking.unreadable, :prices([:amount(700), :amount(900)]), :prices([:amount(1100)]))
  expect Raise { chosen: [spot] }.prices_for(spot, [:amount(600), :amount(1000)], typed)
    == [:amount(650), :amount(1050)]
}
