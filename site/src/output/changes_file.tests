import ../conversion { card_for }
import ../rules/changes { changes_on }
import ../rules/menu { Spot }
import ../rules/raise { Raise }

fn file(text: Str, chosen: [Spot], currency: Currency) -> List<Text> {
  card = card_for(text, Raise { increase: :percent(10), endings: [95], chosen })
  changes_file(changes_on(card), currency).trim_end().split_text("\r\n").map(line => "{line}")
}

test "a raised shared price is listed for each dish and size that shares it" {
  menu =
    "SOUPS (cup/bowl) all 5/8\nTom Yum\n  add shrimp 2\nCrab Soup ... 7/12\nTom Kha\nWonton ... 4"
  expect file(menu, [Spot { line: 1 }, Spot { line: 3, part: 1 }, Spot { line: 6 }], :dollar) == [
    "\u{feff}Section,Item,Size,Old price,New price,Increase",
    "SOUPS,Tom Yum,Cup,5.00,5.95,0.95",
    "SOUPS,Tom Yum,Bowl,8.00,8.95,0.95",
    "SOUPS,Tom Yum: Add shrimp,,2.00,2.95,0.95",
    "SOUPS,Tom Kha,Cup,5.00,5.95,0.95",
    "SOUPS,Tom Kha,Bowl,8.00,8.95,0.95",
  ]
}

test "decimal commas get semicolons, and a name can't run as a formula" {
  expect file("@Suppe ... 9,50 €", [Spot { line: 1 }], :euro_after)[1]
    == `"";"'@Suppe";"";"9,50";"10,95";"1,45"`
}
