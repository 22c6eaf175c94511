// How a price in doubt holds its dish.
//
// A dish whose price field is blank takes its section's price, so a price in doubt can't just be
// dropped. It's put in the field in a form that can't be read. That makes the dish's asking
// `:unreadable`, for which `judge` holds it, until the owner types over the field or erases it. The
// same goes for an extra, and for the dishes that share a heading's price.
//
// The field's text alone does the holding, and the doubt only chooses what she's told. A saved
// correction applies only while its field reads as it did, so that text mustn't change.
//
// reading/doubts.stet finds the doubts.
import ./quote { Hold }

// The mark goes after a price that could otherwise be read. The others are as she typed them.
pub table Doubt | mark: Str {
  // It has a typo, or runs on to more prices, as in "12.5O" and "3 Tea 2.50".
  garbled       | ""
  // It may be added to another price, as in "$3 extra per order".
  surcharge     | ""
  // A heading and its note disagree, which is written as "3 or 4".
  disputed      | ""
  // Its line has another price, as in "Pad Thai ..... $12 with shrimp $15".
  rivaled       | "?"
  // No price was read, but one may be among the words, as in "Duck 18 with rice".
  hidden        | "?"
  // It ends a line of the description, and so may be a side's, as in "with brown rice $2".
  loose         | "?"
}

// What the price field says.
pub fn Doubt.written(self, price: Str) -> Text { "{price}{@mark}" }

// Why a dish whose price can't be read is held. There's no doubt if she typed that in its field.
pub fn hold_for(doubt: Doubt?) -> Hold {
  if doubt == :loose { :loose_price } else { :unreadable_price }
}
