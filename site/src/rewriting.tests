import ./helpers { typed }
import ./reading/amounts { read_amount, read_pence }
import ./rules/menu { Price, Spot }

test "a new price is written as the old one was" {
  (amount, cents, plain, among_commas) = each(
    ("6", 700, "7", "7"),
    ("6", 650, "6.50", "6,50"),
    ("9.5", 1000, "10.00", "10.00"),
    ("£2.75", 300, "£3.00", "£3.00"),
    ("4,5 €", 475, "4,75 €", "4,75 €"),
    ("2 €", 225, "2.25 €", "2,25 €"),
    ("+$ 2", 300, "+$ 3", "+$ 3"),
    ("+.75", 100, "+1.00", "+1.00"),
    (".50", 75, ".75", ".75"),
    ("0.50", 75, "0.75", "0.75"),
    ("9ea.", 905, "9.05ea.", "9,05ea."),
    ("1,200", 126_000, "1,260", "1,260"),
    ("1,200", 126_050, "1,260.50", "1260,50"),
    ("free", 50, "0.50", "0,50"),
    ("40p", 99, "99p", "99p"),
    ("+80P.", 105, "+£1.05.", "+£1,05."),
    ("75¢", 95, "95¢", "95¢"),
    ("75¢", 100, "$1", "$1"),
    ("75¢", 125, "$1.25", "$1,25"),
  )
  new = Cents.of(cents) else panic("it's a price")
  expect respelled(amount, new, false) == plain and respelled(amount, new, true) == among_commas
}

type Readable = Int where 1 <= it < 100_000_000

test "a new price is read back as what it is" (cents: Readable, prefers_comma: Bool) {
  amount =
    each("6", "$9.5", "+.75", "4,50 €", "€2.", "1,200", "1,200.05", "80p", "+75¢", "9ea", "Free")
  text = respelled(amount, cents, prefers_comma)
  expect (read_amount(text) else read_pence(text)) == cents
}

test "only a price shows that she writes a decimal comma" {
  (line, has_comma) = each(
    ("Soup ..... 4,5", true),
    ("  or 4,50 with rice", true),
    ("  or 4,5 € with rice", true),
    ("Platter ..... 1,200", false),
    ("  pick 1,2 or 3 sauces", false),
    ("Wine 0,75 l ..... 20", false),
  )
  draft = typed("SIDES\nBread ..... 2\n{line}")
  expect has_decimal_comma(draft.reading().scans, draft.outline()) == has_comma
}

test "rewrites change their own bytes, in whatever order they come" {
  lines = typed("é 1/2 1\né 1/2 1").lines
  rewrites = [
    Rewrite { line: 2, from: 5, to: 6, text: "30" },
    Rewrite { line: 2, from: 3, to: 4, text: "1.50" },
  ]

  expect rewritten(lines, rewrites) == [lines[0], Line { id: 2, text: "é 1.50/30 1" }]
}

test "sizes that cost the same get their own new prices, in a heading and in its note" {
  draft = typed("== SOUPS (S/M/L) all 6/6/9 ==\nAll 6/6/9 with rice\nPho")
  (was, now) = ([600, 600, 900], [600, 750, 1000])
  spot = Spot { line: 1 }
  repricing = Repricing { spot, section: spot, was: was.map(amount_of), now: now.map(amount_of) }
  expect raised_lines(draft.lines, draft.outline(), [repricing], false).map(line => line.text)
    == ["== SOUPS (S/M/L) all 6/7.50/10 ==", "All 6/7.50/10 with rice", "Pho"]
}

fn amount_of(cents: Int) -> Price { :amount(Cents(cents)) }
