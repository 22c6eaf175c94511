import ./tokens { text_of, tokens_of }

fn listed(extras: [Fields]) -> Text {
  extras
    .map(extra => {
      var text = "{extra.name}{extra.symbols}={extra.price}"
      append(edit text, " for ", extra.sizes)
      append(edit text, " - ", extra.description)
      text
    })
    .join("; ")
}

fn extras(line: Str) -> Text { listed(read_extras(tokens_of(line))) }

fn split(line: Str) -> (Text, Text) {
  (rest, found) = split_off_extras(tokens_of(line))
  (text_of(rest), listed(found))
}

test "a line may have several extras" {
  expect extras("add tofu (V) 2, chicken $3 or shrimp +4.50")
    == "Add tofuV=2; Add chicken=3; Add shrimp=4.50"
  expect extras("(Sub brown rice for $1.50 extra)") == "Sub brown rice=1.50"
  expect extras("add 2 eggs ..... 3/4") == "Add 2 eggs=3/4"
  expect extras("Brown rice add $1") == "Brown rice=1"
  expect extras("+ cheese 1") == "Cheese=1"
  expect extras("extra napkins") == "Extra napkins="
}

test "an extra's price may come first" {
  expect extras("$2 extra for brown rice, +3 noodles") == "Brown rice=2; Noodles=3"
  expect extras("add $4 for shrimp") == "Add shrimp=4"
}

test "extras are told from dishes" {
  expect ["Add egg 1", "egg +1", "extra cheese ... 1"].all(line => is_extras_line(tokens_of(line)))
  expect ["Toppings (ham +1)", "Shrimp, jumbo +2"].all(line => is_extras_line(tokens_of(line)))
  expect not ["Extra Crispy Wings 9", "Soup 5", "add love"].any(
    line => is_extras_line(tokens_of(line))
  )
}

test "an extra's price isn't mistaken for its dish's" {
  expect split("Burger (add bacon 2) ..... 12") == ("Burger 12", "Add bacon=2")
  expect split("Burger - add bacon $2") == ("Burger -", "Add bacon=2")
  expect split("Burger, add bacon $2 ..... 12") == ("Burger, 12", "Add bacon=2")
  expect split("Hero - sub roll, ham 12") == ("Hero - sub roll, ham 12", "")
  expect split("Burger 12, with cheese +1") == ("Burger 12,", "With cheese=1")
  expect split("Burger - add what you like ... 12") == ("Burger - add what you like 12", "")
}

test "an extra's prices are read as a dish's are" {
  for prices in ["1  2  3", "1 2 3", "+1\t+2\t+3", "1, 2, 3 each", "1 - 2 - 3", "1 ... 2 ... 3"] {
    expect extras("Extra cheese ... {prices}") == "Extra cheese=1/2/3"
  }

  expect extras("Extra cheese -/2/-") == "Extra cheese=-/2/-"
  expect extras("Extra cheese sm 1  lg 2") == "Extra cheese=1/2 for Sm / Lg"
  expect extras("Extra cheese 1 (cup) 2 (bowl)") == "Extra cheese=1/2 for Cup / Bowl"
  expect extras("add Chicken 65 ..... 4") == "Add Chicken 65=4"
}

test "prices that can't all be read stay together, so that the extra is held" {
  expect extras("Extra cheese - 1 1.5O") == "Extra cheese=1 1.5O"
  for prices in ["1/1O", "1.OO 2", "1 n/a 2", "1 or 2", "1 (thin) 2"] {
    expect extras("Extra cheese {prices}") == "Extra cheese={prices}"
  }
}

test "the next extra's count or price isn't taken for another column" {
  expect extras("add chicken 4, add shrimp 6") == "Add chicken=4; Add shrimp=6"
  expect extras("add ham 1  2  add egg 3  4") == "Add ham=1/2; Add egg=3/4"
  expect extras("add ham 1 2 or egg 3 4") == "Add ham=1/2; Add egg=3/4"
  expect extras("add ham 1  2 any kind, egg 3").starts_with("Add ham=1/2; ")
  expect extras("add ham 2, $3 for shrimp") == "Add ham=2; Add shrimp=3"
  for between in [", ", "   ", " - "] {
    expect extras("add ham 2{between}2 eggs 3") == "Add ham=2; Add 2 eggs=3"
  }
}

test "brackets after a price are a remark, unless they have a price" {
  expect extras("add satay 3 (2 pcs)†, egg 1 (max 2)") == "Add satay†=3 - 2 pcs; Add egg=1 - max 2"
  expect extras("Thin crust (+3) - (GF on request)") == "Thin crust=3 - GF on request"
  expect extras("$2 extra for brown rice (dinner only)") == "Brown rice=2 - dinner only"
  expect extras("add chicken 4 (shrimp 6)") == "Add chicken=4; Add shrimp=6"
  expect split("Burger (add bacon 2 (thick)) ... 12") == ("Burger 12", "Add bacon=2 - thick")
}

test "brackets after a name are a remark, unless they have a sign or the only price" {
  expect extras("add satay (2 pcs) V (hot)† 5") == "Add satayV †=5 - 2 pcs, hot"
  expect extras("add chicken (6 oz), or tofu 4") == "Add chicken, or tofu=4 - 6 oz"
  expect extras("add bacon (3 strips) (2)") == "Add bacon=2 - 3 strips"
  expect extras("add bacon ($2) egg 1") == "Add bacon=2; Add egg=1"
  expect extras("add bacon (2), egg (1)") == "Add bacon=2; Add egg=1"
  expect extras("add bacon (1.50) or egg (1.00)") == "Add bacon=1.50; Add egg=1"
  expect extras("add shrimp (5) $8 (10) $14") == "Add shrimp=8/14 for 5 / 10"
  expect extras("add protein (chicken 4, shrimp 6)") == "Add protein chicken=4; Add shrimp=6"
}

test "the words after the last price are a remark, but for each, extra and more" {
  for price in ["$1 each", "$1, each", "1 extra", "($1) more", "$1 only"] {
    expect extras("add egg {price}") == "Add egg=1"
  }

  for price in ["$1 extra per order", "$1/order", "($1 per order)", "(1) per order"] {
    expect extras("add egg {price}") == "Add egg=1 - per order"
  }

  for remark in ["3 strips", "for 5", "per 1.5 oz", "from 7 to 11", "(GF) on request"] {
    expect extras("add bacon $2 {remark}") == "Add bacon=2 - {remark}"
  }

  expect extras("add ham 1, 2 for any pizza") == "Add ham=1/2 - for any pizza"
  expect extras("add ham 2, any cheese for 1") == "Add ham=2; Add any cheese=1"
  expect extras("add ham (2) up to 3") == "Add ham=2 - up to 3"
  expect extras("add bun 2† on request") == "Add bun†=2 - on request"
  expect extras("add $4 for shrimp, any salad") == "Add shrimp=4 - any salad"
  expect extras("add your choice of 2 toppings") == "Add your choice of 2 toppings="
}

test "a remark doesn't take a dish's words, and a dish's number doesn't start an extra" {
  expect split("Burger (add bacon 2 per slice) ... 12") == ("Burger 12", "Add bacon=2 - per slice")
  for line in ["Burger - add ham $2, with fries ... 12", "12. Shrimp +2", "Shrimp (6 pcs) +2"] {
    expect split(line).1 == ""
  }
}
