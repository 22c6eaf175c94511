// Makes up the owner's work on a menu, and changes the model to match.
import ../output/money { Currency }
import ../reading/fields { Field }
import ./meant { Meant, Rise, Thing }
import ./typing { Dice, Typing, typed_costs }

pub type Work =
  // The thing is as it was typed.
  | correct(Thing, Field, Text)
  | leave_out(line: Int)
  | explain(symbol: Text, meaning: Text)
  | hide(symbol: Text)
  | set_rise(Rise)
  // `row` is how the Raise step names it.
  | choose(Thing, row: Text)
  | type_new(Thing, row: Text, Text)
  | set_currency(Currency)
  | retype(Text)

pub fn work_on(edit typing: Typing, edit dice: Dice) -> List<Work> {
  typed = copy typing.meant.things
  var work = List<Work>()
  for _ in 0..dice.below(6) {
    at = dice.below(typed.size)
    (field, text) = correct(edit typing.meant.things[at], edit dice)
    work.push(:correct(typed[at], field, text))
  }

  if dice.one_in(3) { work.append(leave_out(edit typing.meant, edit dice)) }
  work.append(explain(edit typing.meant, edit dice))
  work.append(raise(edit typing.meant, edit dice))

  // A line that's added at the top moves all the others, and mustn't disturb any of that work.
  // Nor must clearing the text before it's pasted again.
  typing.lines.insert(1, "family run for three generations")
  typing.meant.intro.insert(1, typing.lines[1])
  if dice.one_in(2) { work.push(:retype("")) }
  work.push(:retype(typing.lines.join("\n")))
  if dice.one_in(4) {
    edit meant = typing.meant
    (meant.before_price, meant.after_price, meant.point) = ("", "\u{a0}€", ",")
    work.push(:set_currency(:euro_after))
  }

  work
}

// Corrects a field that the steps offer for this kind of thing.
fn correct(edit thing: Thing, edit dice: Dice) -> (Field, Text) {
  is_extra = thing.kind is :dish_extra | :section_extra
  match dice.below(8) {
    0 => {
      thing.name = "{thing.name}, Deluxe"
      (:name, thing.name)
    }
    1 => {
      thing.symbols = dice.symbols()
      (:symbols, thing.symbols.join(" "))
    }
    2 if not is_extra => {
      thing.about = dice.pick(["", "now vegan* and mild"])
      (:description, thing.about)
    }
    3 | 4 if not is_extra => {
      count = dice.below(4)
      thing.sizes = ["Small", "Medium", "Large"][..count].map(size => "{size}")
      (:sizes, thing.sizes.join(" / "))
    }
    5 => {
      thing.is_mistyped = dice.one_in(2)
      thing.costs = if thing.is_mistyped { [] } else { [:cents(0)] }
      (:price, if thing.is_mistyped { "ask" } else { "free" })
    }
    else => {
      count = dice.below(4)
      (thing.costs, thing.is_mistyped) = (dice.costs(count), false)
      (:price, typed_costs(thing.costs))
    }
  }
}

// Leaves out all of a dish's lines, or a section's line of extras.
fn leave_out(edit meant: Meant, edit dice: Dice) -> List<Work> {
  things = meant.things.filter(thing => thing.kind is :dish | :section_extra)
  Thing { line, last_line, .. } = things[dice.below(things.size)]
  meant.things.retain(thing => not (line <= thing.line <= last_line))
  List.filled_by(last_line - line + 1, at => Work.leave_out(line + at))
}

fn explain(edit meant: Meant, edit dice: Dice) -> List<Work> {
  var work = List<Work>()
  for edit sign in meant.signs {
    is_offered = sign.meaning != "" or meant.things.any(thing => thing.symbols.has(sign.symbol))
    if is_offered and dice.one_in(3) {
      sign.meaning = "Ask about {dice.pick(["nuts", "shellfish"])}"
      work.push(:explain(sign.symbol, sign.meaning))
    }
  }

  if dice.one_in(4) { work.push(:hide(meant.signs.remove(dice.below(3)).symbol)) }
  work
}

fn raise(edit meant: Meant, edit dice: Dice) -> List<Work> {
  meant.rise = Rise {
    is_percent: dice.one_in(2),
    by: dice.below(256),
    endings: [0, 49, 50, 95].filter(_ => dice.one_in(2)),
    is_nearest: dice.one_in(2),
  }

  var work: List<Work> = [:set_rise(meant.rise)]
  for at in 0..meant.things.size {
    if dice.one_in(3) { continue }
    meant.things[at].is_chosen = true
    work.push(:choose(meant.things[at], row_of(meant, at)))
    has_price = meant.things[at].costs.any(cost => cost is :cents(cents) and cents > 0)
    if has_price and dice.one_in(3) {
      text = type_new(edit meant.things[at], edit dice)
      work.push(:type_new(meant.things[at], row_of(meant, at), text))
    }
  }

  work
}

// Most of these can be used. Some are a cent too low, are other prices altogether, or are words.
fn type_new(edit thing: Thing, edit dice: Dice) -> Text {
  match dice.below(8) {
    6 => return "a bit more"
    7 => {
      count = 1 + dice.below(3)
      thing.own = dice.costs(count)
    }
    else => for cost in thing.costs {
      step = [15, 0, 200, 7, 100, -1][dice.below(6)]
      thing.own.push(if cost is :cents(cents) { :cents(cents + step) } else { cost })
    }
  }

  typed_costs(thing.own, sign: dice.pick(["", "$"]))
}

fn row_of(meant: Meant, at: Int) -> Text {
  thing = meant.things[at]
  match thing.kind {
    :heading => "Shared by {meant.sharing(at).join(", ")}"
    :dish_extra => "{meant.things[meant.above(at, :dish)].name}: {thing.name}"
    else => thing.name
  }
}
