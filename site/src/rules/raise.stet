// Raises the prices that the owner chose, and rounds them to her favorite endings.
import ./menu { Asking, Cents, Price, Spot }
import ./new_price { is_raise_of, judge_new }

pub type Percent = Decimal(1) where 0 <= it <= 100, "Give a percentage from 0 to 100."
pub type Amount = Decimal(2) where 0 <= it <= 1000, "Give an amount from 0 to 1,000."

// The cents at the end of a price, as 95 is in 12.95.
pub type Ending = Int where 0 <= it <= 99

pub type Increase = percent(Percent) | amount(Amount)
pub type Rounding = up | nearest

pub data Raise {
  increase: Increase = :percent(5),
  // With no endings, any cent will do.
  endings: List<Ending> = [50, 95],
  rounding: Rounding = :up,
  chosen: List<Spot> = [],
}

spec fn is_favorite(cents: Int, endings: [Ending]) -> Bool {
  endings.is_empty() or any ending in endings { cents % 100 == ending }
}

// What the prices that were typed at `source` become, if she typed `new_asking` over their new
// ones.
pub fn Raise.prices_for(self, source: Spot, was: [Price], new_asking: Asking) -> List<Price> {
  // Her own are used exactly, whatever the increase, the endings and the rounding are.
  claim if @chosen.has(source) and new_asking is :prices(own) and is_raise_of(was, own) {
    result == own
  } else {
    result.size == was.size and every at, price in was { result[at] == @price_for(source, price) }
  }

  // Whatever she types, no price falls or is lost, and none changes that she didn't choose.
  claim is_raise_of(was, result)
  claim @chosen.has(source) or result == was

  if @chosen.has(source) and judge_new(new_asking, was) is :own(prices) { return prices }
  was.map(price => @price_for(source, price))
}

// What a price that was typed at `source` is calculated to become.
pub fn Raise.price_for(self, source: Spot, price: Price) -> Price {
  claim if @chosen.has(source) and price is :amount(cents) and cents > 0 {
    result == :amount(@raised(cents))
  } else {
    result == price
  }

  match price {
    // What's free stays free.
    :amount(cents) if cents > 0 and @chosen.has(source) => :amount(@raised(cents))
    else => price
  }
}

pub fn Raise.raised(self, cents: Cents) -> Cents {
  spec target = increased(cents, @increase)

  // Rounding down mustn't cancel a raise, so the new price is at least a cent above the old one.
  spec least = min(target, cents + 1)

  claim is_favorite(result, @endings)
  claim if @rounding == :up {
    result >= target and every other in target..result { not is_favorite(other, @endings) }
  }

  claim if @rounding == :nearest {
    result >= least and every other in least..target + 100 {
      if is_favorite(other, @endings) { (result - target).abs() <= (other - target).abs() }
    }
  }

  // A raise never lowers a price, and rounding never moves it by a whole dollar.
  claim result >= cents and (result - target).abs() < 100

  exact = increased(cents, @increase)
  above = exact + distance_up(exact, @endings)
  below = exact - distance_down(exact, @endings)
  if @rounding == :nearest and below > cents and exact - below < above - exact {
    below
  } else {
    above
  }
}

// Raising a small and a large together never leaves the small costing more.
pub proof fn keeps_order(raise: Raise, small: Cents, large: Cents) {
  claim if small <= large { raise.raised(small) <= raise.raised(large) }
}

// The price before it's rounded to an ending. Part of a cent counts as a whole one.
fn increased(cents: Cents, increase: Increase) -> Cents {
  claim match increase {
    :percent(percent) => 0 <= result * 1000 - cents * (1000 + percent.units) < 1000
    :amount(amount) => result == cents + amount.units
  }

  match increase {
    :percent(percent) => cents + (cents * percent.units).ceil_div(1000)
    :amount(amount) => cents + amount.units
  }
}

fn distance_up(cents: Cents, endings: [Ending]) -> Int {
  endings.map(ending => (ending - cents).floor_mod(100)).min() else 0
}

fn distance_down(cents: Cents, endings: [Ending]) -> Int {
  endings.map(ending => (cents - ending).floor_mod(100)).min() else 0
}
