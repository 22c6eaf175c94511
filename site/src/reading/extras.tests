import ./tokens { tokens_of }

fn listed(extras: [Fields]) -> Text {
  extras.map(extra => "{extra.name}{extra.symbols}={extra.price}").join("; ")
}

fn extras(line: Str) -> Text { listed(read_extras(tokens_of(line))) }

fn split(line: Str) -> (Text, Text) {
  (rest, found) = split_off_extras(tokens_of(line))
  (text_of(rest), listed(found))
}

test "a line may have several extras" {
  expect extras("add tofu (V) 2, chicken $3 or shrimp +4.50")
    == "Add tofuV=2; Add chicken=3; Add shrimp=4.50"
  expect extras("(Sub brown rice for $1.50 extra)") == "Sub brown rice=1.50"
  expect extras("add 2 eggs ..... 3/4") == "Add 2 eggs=3/4"
  expect extras("Brown rice add $1") == "Brown rice=1"
  expect extras("+ cheese 1") == "Cheese=1"
  expect extras("extra napkins") == "Extra napkins="
}

test "an extra's price may come first" {
  expect extras("$2 extra for brown rice, +3 noodles") == "Brown rice=2; Noodles=3"
  expect extras("add $4 for shrimp") == "Add shrimp=4"
}

test "extras are told from dishes" {
  expect ["Add egg 1", "egg +1", "extra cheese ... 1"].all(line => is_extras_line(tokens_of(line)))
  expect not ["Extra Crispy Wings 9", "Soup 5", "add love"].any(
    line => is_extras_line(tokens_of(line))
  )
}

test "an extra's price isn't mistaken for its dish's" {
  expect split("Burger (add bacon 2) ..... 12") == ("Burger 12", "Add bacon=2")
  expect split("Burger - add bacon $2") == ("Burger -", "Add bacon=2")
  expect split("Burger, add bacon $2 ..... 12") == ("Burger, 12", "Add bacon=2")
  expect split("Hero - sub roll, ham 12") == ("Hero - sub roll, ham 12", "")
  expect split("Burger 12, with cheese +1") == ("Burger 12,", "With cheese=1")
  expect split("Burger - add what you like ... 12") == ("Burger - add what you like 12", "")
}
