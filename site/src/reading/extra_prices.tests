import ../helpers { Count, listed, pick, read, typed }
import ../review { extras_in }

const size_names: List<Text> = ["Small", "Medium", "Large"]

// An extra to type out, which has to be shown with all its prices or else be held.
data MadeExtra { first: Count, more: Count, has_cents: Bool, remark: u8?, slip: Count? }

const extra_names: List<Text> = ["Add cheese", "Add 2 eggs"]

const remarks: List<Text> = [`10" only`, "2 pcs", "serves 2", "thick cut, smoked"]

fn MadeExtra.prices(self) -> List<Text> {
  List.filled_by(@more + 1, at => "{@first + at + 1}{if @has_cents { ".50" } else { "" }}")
}

// The place of a price that's mistyped, in an extra that has several.
fn MadeExtra.slip_at(self) -> Int? {
  if @slip is some(at) and 1 <= @more and at <= @more { at } else { none }
}

fn MadeExtra.typed(self, lead: Str, sign: Str, separator: Str) -> Text {
  var prices = @prices().map(price => "{sign}{price}")
  if @slip_at() is some(at) { prices[at] = "{sign}1.5O" }
  remark = @remark.map(number => " ({pick(remarks, number)})") else ""
  "{lead}{prices.join(separator)}{remark}"
}

fn MadeExtra.expected(self, name: Str, sizes: [Text]) -> Text? {
  prices = @prices()
  if @slip_at() is not none or (prices.size > 1 and prices.size != sizes.size) { return none }
  offers = if prices.size == 1 {
    prices
  } else {
    List.filled_by(sizes.size, at => "{sizes[at]} {prices[at]}")
  }

  "{name}, {offers.join(", ")}{@remark.map(number => " - {pick(remarks, number)}") else ""}"
}

test "an extra has every one of its prices beside its size, or else it's held" (
  columns: Count,
  made: [MadeExtra; 2],
  styles: [u8; 3],
) {
  sizes = if columns < 2 { size_names[..0] } else { size_names[..columns] }
  lead = pick([" ", " ..... ", "\t", " - "], styles[0])
  sign = pick(["", "$", "+"], styles[1])
  separator = pick(["/", " ", "  ", "\t", " | "], styles[2])
  line = List.filled_by(2, at => "{extra_names[at]}{made[at].typed(lead, sign, separator)}")
  menu = "Tony's\n\nPIZZA   {sizes.join("   ")}\nMargherita ... slice 4\n{line.join(", ")}"

  expected = [0, 1].filter_map(at => made[at].expected(extra_names[at], sizes))
  expect listed(menu)[1..] == expected
  expect extras_in(read(typed(menu)).1.sections[0]).map(extra => extra.item.name) == extra_names
}
