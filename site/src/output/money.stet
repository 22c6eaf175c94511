// Writes prices as the menu shows them.
import ../rules/card { Card }
import ../rules/menu { Price }

pub table Currency | label: Str | prefix: Str | suffix: Str | point: Str {
  plain            | "9.50"     | ""          | ""          | "."
  dollar           | "$9.50"    | "$"         | ""          | "."
  pound            | "£9.50"    | "£"         | ""          | "."
  euro             | "€9.50"    | "€"         | ""          | "."
  euro_after       | "9,50 €"   | ""          | "\u{a0}€"   | ","
}

// The way that the owner's own text writes its prices.
pub fn currency_in(text: Str) -> Currency {
  for currency in [Currency.dollar, :pound, :euro] {
    if text.split_text(currency.prefix)[1..].any(after => after.get(0)?.is_digit() == true) {
      return currency
    }
  }

  if text.contains("€") { :euro_after } else { :plain }
}

pub data Money { currency: Currency, shows_cents: Bool = true }

// A menu whose prices are all whole is shown without cents.
pub fn money_for(card: Card, currency: Currency) -> Money {
  offers = card.courses.flat_map(course => course.listings()).flat_map(listing => listing.offers)
  Money {
    currency,
    shows_cents: offers.any(offer => offer.now is :amount(cents) and cents % 100 != 0),
  }
}

pub fn Money.amount(self, cents: Int) -> Text {
  has_cents = @shows_cents or cents % 100 != 0
  fraction = if has_cents { "{@currency.point}{(cents % 100).zero_pad(2)}" } else { "" }
  "{@currency.prefix}{cents / 100}{fraction}{@currency.suffix}"
}

pub fn Money.price(self, price: Price) -> Text {
  match price {
    :amount(0) => "Free"
    :amount(cents) => @amount(cents)
    :market => "Market price"
    :not_offered => "–"
  }
}

pub fn Money.prices(self, prices: [Price]) -> Text {
  prices.map(price => @price(price)).join("\u{a0}/ ")
}

test "prices are written in the menu's currency" {
  expect Money { currency: :dollar }.price(:amount(905)) == "$9.05"
  expect Money { currency: :euro_after }.price(:amount(900)) == "9,00\u{a0}€"
  expect Money { currency: :plain, shows_cents: false }.price(:amount(900)) == "9"
  expect Money { currency: :plain, shows_cents: false }.price(:amount(950)) == "9.50"
}

test "the currency is taken from the text" {
  expect ["Soup 9", "Soup $9", "Soup £9", "Soup €9", "Soup 9 €"].map(text => currency_in(text))
    == Currency.all
}
