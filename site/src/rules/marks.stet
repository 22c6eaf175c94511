// Turns the owner's symbols into the marks that diners see.

pub table Showing | title: Str {
  label           | "Label beside the dish"
  footnote        | "Footnote"
  hidden          | "Leave off"
}

// A symbol, and what the owner says it means. `meaning` is empty until she has explained it.
pub data Mark { symbol: Text, meaning: Text = "", showing: Showing = :footnote }

pub fn Mark.is_explained(self) -> Bool { not @meaning.is_blank() }

pub fn Mark.needs_explaining(self) -> Bool { not @is_explained() and @showing != :hidden }

// A label needs words, so a symbol that isn't explained is shown as it was typed.
pub fn Mark.is_label(self) -> Bool { @showing == :label and @is_explained() }

// The marks for these symbols, by the owner's key.
pub fn marks_for(symbols: [Text], key: [Mark]) -> List<Mark> {
  // Every mark is one of these symbols, and says only what the owner said of it.
  claim every mark in result {
    symbols.has(mark.symbol) and mark.showing != :hidden and (mark.meaning == "" or key.has(mark))
  }

  // A symbol, which may be a warning, is lost only if she chose to leave it off.
  claim every symbol in symbols {
    (any mark in result { mark.symbol == symbol })
      or (any mark in key { mark.symbol == symbol and mark.showing == :hidden })
  }

  // A symbol that she has explained is never shown without its meaning.
  claim every mark in result {
    key.has(mark) or every other in key { other.symbol != mark.symbol }
  }

  // They're in the order of their symbols, and none is repeated.
  claim result.map(mark => mark.symbol)
    == symbols.filter(symbol => look_up(symbol, key).showing != :hidden)

  symbols.map(symbol => look_up(symbol, key)).filter(mark => mark.showing != :hidden)
}

fn look_up(symbol: Str, key: [Mark]) -> Mark {
  claim result.symbol == symbol
  claim if (any mark in key { mark.symbol == symbol }) {
    key.has(result)
  } else {
    result == Mark { symbol }
  }

  key.first_where(mark => mark.symbol == symbol) else Mark { symbol }
}

// The key that's printed at the foot of the page. A label that's `shown` explains itself, so it's
// listed only if its symbol is also somewhere in `words`. One that marks nothing is listed, since
// it may really be a notice such as "* Cash only".
pub fn printed_key(key: [Mark], shown: [Mark], words: Str) -> List<Mark> {
  claim every mark in result {
    key.has(mark) and mark.is_explained() and mark.showing != :hidden
  }

  claim every mark in key {
    if mark.is_explained() and mark.showing != :hidden {
      result.has(mark) or (mark.is_label() and shown.has(mark) and not words.contains(mark.symbol))
    }
  }

  key.filter(mark => match mark.showing {
    _ if not mark.is_explained() => false
    :label => not shown.has(mark) or words.contains(mark.symbol)
    :footnote => true
    :hidden => false
  })
}

test "a symbol has the owner's meaning, or none, unless she leaves it off" {
  spicy = Mark { symbol: "*", meaning: "Spicy", showing: :label }
  key = [spicy, Mark { symbol: "†", meaning: "Sold out", showing: :hidden }]
  expect marks_for(["**", "†", "*"], key) == [Mark { symbol: "**" }, spicy]
  expect printed_key(key + [Mark { symbol: "V" }], [spicy], "with chili* and V†") == [spicy]
  expect printed_key(key, [spicy], "with chili").is_empty()
  expect printed_key(key, [], "with chili") == [spicy]
}
