// Finds which new prices can be written in the text, by writing them and reading it again.
import ./choices { prices_in }
import ./draft { Draft }
import ./keeping { Repricing }
import ./reading/fields { Fields }
import ./reading/outline { Outline, outline_of }
import ./reading/prices { read_asking }
import ./reading/roles { Role }
import ./rewriting { raised_lines }
import ./rules/menu { Spot }

// What a trial has to leave as it was.
data Understood { roles: List<Role>, outline: Outline }

fn understood(draft: Draft) -> Understood {
  reading = draft.reading()
  Understood { roles: reading.roles, outline: outline_of(reading, draft.corrections) }
}

data Trials { draft: Draft, before: Understood, prefers_comma: Bool, passed: List<Repricing> = [] }

// The spots whose prices she hasn't corrected, and can be written with all else read as before.
pub fn writable(repricings: [Repricing], draft: Draft, prefers_comma: Bool) -> Set<Spot> {
  var trials = Trials { draft, before: understood(draft), prefers_comma }

  // Namesakes are tried together. "Chicken 12" twice can become "Chicken 13" twice, though either
  // change alone makes both numbers parts of names.
  var groups = Map<(Spot, Text), List<Repricing>>()
  for entry in trials.before.outline.entries {
    repricing = repricings.first_where(it => it.spot == entry.spot) else continue
    Fields { name, price, .. } = entry.fields
    if draft.corrected(entry.spot, :price, price) == price {
      groups.get_or_insert((repricing.section, name.lower_ascii()), []).push(repricing)
    }
  }

  trials.run(groups.values())
  Set.of(trials.passed.map(it => it.spot))
}

// Reading is slow, so the groups are tried all at once, and then by halves.
fn Trials.run(edit self, groups: [List<Repricing>]) {
  together = @passed + groups.flat_map(group => group)
  if @is_harmless(together) {
    @passed = together
  } else if groups.size > 1 {
    @run(groups[..groups.size / 2])
    @run(groups[groups.size / 2..])
  } else if groups is [group] and group.size > 1 {
    @run(group.map(repricing => [copy repricing]))
  }
}

// Whether these are read as their new prices once they're written, and all else as it was.
fn Trials.is_harmless(self, repricings: [Repricing]) -> Bool {
  lines = raised_lines(@draft.lines, @before.outline, repricings, @prefers_comma)
  written = Draft { ..@draft, lines }
  if written.page_currency() != @draft.page_currency() { return false }

  after = understood(written)
  (prices, spots) = (prices_in(after.outline), Set.of(repricings.map(it => it.spot)))
  without_prices(after, spots) == without_prices(@before, spots) and repricings.all(it => {
    prices.get(it.spot) is some(price)
      and read_asking(price, after.outline.notation) == :prices(it.now)
  })
}

// Where the other prices stand on their lines doesn't matter either.
fn without_prices(take menu: Understood, spots: Set<Spot>) -> Understood {
  for edit entry in menu.outline.entries {
    entry.fields.amounts = []
    if spots.has(entry.spot) { (entry.fields.price, entry.fields.doubt) = ("", none) }
  }

  menu
}
