// Works out what a dish costs in each size, or why it has to be held for review.
import ./doubt { hold_for }
import ./menu { Asking, Item, Price, Spot }

// A price for each size. A dish that has no sizes has one, whose name is empty. `source` is where
// the prices were typed, which is at the dish or at its section's heading. `new_asking` is that
// one's too.
pub data Quote { source: Spot, sizes: List<Text>, prices: List<Price>, new_asking: Asking }
  where sizes.size == prices.size

pub type Hold =
  | no_name
  | no_price
  | unreadable_price
  | loose_price
  | unreadable_shared_price
  | miscount(prices: Size, sizes: Size)
  // The section's prices were typed for its own sizes, and the dish names others.
  | other_sizes

pub type Verdict = quoted(Quote) | held(Hold)

// The sizes that a dish comes in are its own, or else its section's, or else one with no name.
pub fn sizes_of(dish: Item, heading: Item) -> List<Text> {
  claim if not dish.sizes.is_empty() { result == dish.sizes }
  claim if dish.sizes.is_empty() and not heading.sizes.is_empty() { result == heading.sizes }
  claim if dish.sizes.is_empty() and heading.sizes.is_empty() {
    result.size == 1 and result[0] == ""
  }

  if not dish.sizes.is_empty() { return dish.sizes }
  if not heading.sizes.is_empty() { return heading.sizes }
  [""]
}

pub fn judge(dish: Item, heading: Item) -> Verdict {
  spec sizes = sizes_of(dish, heading)

  // A dish's own price beats its section's. It's quoted exactly when it has a price for each size.
  claim if dish.asking is :prices(own) and not dish.name.is_blank() {
    if own.size == sizes.size {
      result is :quoted(quote) and quote.prices == own and quote.source == dish.spot
    } else {
      result == :held(:miscount(own.size, sizes.size))
    }
  }

  // A dish with no price or sizes of its own takes its section's, on the same terms.
  claim if dish.asking is :blank and dish.sizes.is_empty() and not dish.name.is_blank() {
    match heading.asking {
      :prices(shared) => (result is :quoted(_)) == (shared.size == sizes.size)
      else => result is :held(_)
    }
  }

  // One with sizes of its own takes them too, unless they were typed for other sizes.
  claim if dish.asking is :blank and not dish.sizes.is_empty() and not dish.name.is_blank() {
    (result is :quoted(_))
      == (heading.asking is :prices(shared)
        and shared.size == dish.sizes.size
        and (heading.sizes.is_empty() or heading.sizes == dish.sizes))
  }

  claim if dish.name.is_blank() { result == :held(:no_name) }

  // No diner is shown a price that wasn't typed for that dish, or one under the wrong size.
  claim if result is :quoted(quote) {
    quote.sizes == sizes
      and if dish.asking is :blank {
        heading.asking == :prices(quote.prices)
          and quote.source == heading.spot
          and quote.new_asking == heading.new_asking
          and (heading.sizes.is_empty() or quote.sizes == heading.sizes)
      } else {
        dish.asking == :prices(quote.prices)
          and quote.source == dish.spot
          and quote.new_asking == dish.new_asking
      }
  }

  if dish.name.is_blank() { return :held(:no_name) }
  match dish.asking {
    :prices(own) => pair_up(dish, own, sizes_of(dish, heading))
    :unreadable => :held(hold_for(dish.doubt))
    :blank => share(heading, sizes_of(dish, heading))
  }
}

// An extra never takes its section's price. It may have none, or one, or one for each of its sizes,
// which are `sizes` unless it has its own.
pub fn judge_extra(extra: Item, sizes: [Text]) -> Verdict {
  spec size_count = if extra.sizes.is_empty() { sizes.size } else { extra.sizes.size }

  // It's held for these three faults and no others, and the owner is given the true one.
  claim match extra.asking {
    _ if extra.name.is_blank() => result == :held(:no_name)
    :unreadable => result == :held(:unreadable_price)
    :prices(own) if own.size != 1 and own.size != size_count =>
      result == :held(:miscount(own.size, size_count))
    else => result is :quoted(_)
  }

  claim if result is :quoted(quote) {
    quote.source == extra.spot
      and quote.new_asking == extra.new_asking
      and (extra.asking == :prices(quote.prices)
        or (extra.asking is :blank and quote.prices.is_empty()))
      and (quote.prices.size <= 1
        or quote.sizes == if extra.sizes.is_empty() { sizes } else { extra.sizes })
  }

  // One price is for every size, so it's never shown as if it were for just one of them.
  claim if result is :quoted(quote) and quote.prices.size == 1 { quote.sizes[0] == "" }

  if extra.name.is_blank() { return :held(:no_name) }
  match extra.asking {
    :blank => pair_up(extra, [], [])
    :unreadable => :held(:unreadable_price)
    :prices(own) if own.size == 1 => pair_up(extra, own, [""])
    :prices(own) if not extra.sizes.is_empty() => pair_up(extra, own, extra.sizes)
    :prices(own) => pair_up(extra, own, sizes)
  }
}

fn share(heading: Item, sizes: [Text]) -> Verdict {
  match heading.asking {
    :blank => :held(:no_price)
    :unreadable => :held(:unreadable_shared_price)
    :prices(_) if not heading.sizes.is_empty() and sizes != heading.sizes => :held(:other_sizes)
    :prices(shared) => pair_up(heading, shared, sizes)
  }
}

fn pair_up(source: Item, prices: [Price], sizes: [Text]) -> Verdict {
  if prices.size != sizes.size { return :held(:miscount(prices.size, sizes.size)) }
  :quoted(Quote { source: source.spot, sizes, prices, new_asking: source.new_asking })
}
