// Finds whole numbers that are counts wherever they stand, as in "(3 per order)" and "min 2".
import ./tokens { Token }

// Makes a count of each, so that no heading, dish or extra can take it for a price.
pub fn mark_counts(edit line: [Token]) {
  var depth = 0
  for at in 0..line.size {
    if line[at].kind is :open { depth += 1 }
    if line[at].kind is :close and depth > 0 { depth -= 1 }
    :amount(cents) = copy line[at].kind else continue
    if not line[at].is_bare_number() { continue }
    is_led = at > 0 and line[at - 1].is_one_of("min minimum any") and not line[at].is_apart()
    if is_led or (depth > 0 and is_per_order(line[at + 1..])) { line[at].kind = :count(cents) }
  }
}

// Whether the tokens after a number are "per order", or are such as the "/3 per order" of "2/3".
fn is_per_order(after: [Token]) -> Bool {
  from = after.find_where(token => not (token.kind is :slash or token.is_bare_number()))
    else return false
  after[from..] is [per, order, ..] and per.is_one_of("per") and order.is_one_of("order")
}
