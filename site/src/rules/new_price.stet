// Decides whether the new prices that the owner typed for a row can take the place of its prices
// now.
import ./menu { Asking, Price }

pub type Fault =
  | unreadable
  | miscount
  // A dash or a market price came, went or moved, which the list of changes couldn't show.
  | other_kind
  | lower

pub type NewPrices = calculated | own(List<Price>) | refused(Fault)

// Whether each size keeps its price, or goes from one amount to a higher one.
pub spec fn is_raise_of(was: [Price], now: [Price]) -> Bool {
  now.size == was.size and every at, price in was {
    now[at] == price or ((price, now[at]) is (:amount(before), :amount(after)) and before < after)
  }
}

pub fn judge_new(typed: Asking, was: [Price]) -> NewPrices {
  claim match typed {
    :blank => result == :calculated
    :unreadable => result == :refused(:unreadable)
    :prices(now) => if is_raise_of(was, now) { result == :own(now) } else { result is :refused(_) }
  }

  match typed {
    :blank => :calculated
    :unreadable => :refused(:unreadable)
    :prices(now) if now.size != was.size => :refused(:miscount)
    :prices(now) => {
      faults = List.filled_by(was.size, at => fault_in(now[at], was[at]))
      if faults.filter_map(fault => fault).first() is some(fault) {
        :refused(fault)
      } else {
        :own(now)
      }
    }
  }
}

fn fault_in(now: Price, was: Price) -> Fault? {
  match (was, now) {
    (:amount(before), :amount(after)) => if after < before { :lower } else { none }
    else => if now == was { none } else { :other_kind }
  }
}
