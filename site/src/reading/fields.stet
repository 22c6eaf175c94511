// What was read of a heading, a dish or an extra. Each field is text that the owner can correct.
import ../rules/doubt { Doubt }
import ./tokens { Token }

pub type Field = name | description | symbols | price | sizes

pub data Fields {
  name: Text = "",
  description: Text = "",
  symbols: Text = "",
  price: Text = "",
  sizes: Text = "",
  // Why `price` is written so that it can't be read.
  doubt: Doubt? = none,
  // The amounts in her text that `price` was read from.
  amounts: List<Token> = [],
}

pub fn Fields.get(self, field: Field) -> Str {
  match field {
    :name => @name
    :description => @description
    :symbols => @symbols
    :price => @price
    :sizes => @sizes
  }
}

// Adds `more` to the end of `text`, with `separator` between them if neither is empty.
pub fn append(edit text: Text, separator: Str, more: Str) {
  if text != "" and more != "" { text.add(separator) }
  text.add(more)
}
