// Recognizes lines that the owner has split or joined, and hands their work down to the new lines.
import unicode
import ./draft { Draft }
import ./line_ids { Replaced, replace_lines }
import ./matching { Moves, only_change, pair_up, unchanged_ends }
import ./reading/outline { Entry, Kind, Outline }
import ./reading/roles { Reading, Role }
import ./reading/scans { Line, texts_of }

// A line that was split, or lines that were joined, at the position `at`. Spaces and punctuation
// may come or go with a break.
pub data Reflow { at: Size, was: List<Line>, now: List<Text> }

// The reflows of lines that have work, on the way from a draft's text to `typed`.
pub fn reflows_with_work(draft: Draft, typed: [Text]) -> List<Reflow> {
  worked_on = draft.lines_with_work()
  reflows_to(typed, draft.lines).filter(it => it.was.any(line => worked_on.has(line.id)))
}

// Those that lead from `lines` towards `typed`. They're in order, and don't overlap.
fn reflows_to(typed: [Text], lines: [Line]) -> List<Reflow> {
  texts = texts_of(lines)
  (at, end) = unchanged_ends(texts, typed)
  (was, now) = (texts[at..texts.size - end], typed[at..typed.size - end])
  if was.is_empty() or now.is_empty() { return [] }
  if min(was.size, now.size) == 1 and was.size != now.size {
    words = run_together(now)
    if words != "" and words == run_together(was) {
      return [Reflow { at, was: lines[at..lines.size - end], now }]
    }
  }

  reflows_among(now, lines[at..lines.size - end]).map(it => Reflow { ..it, at: at + it.at })
}

// Each line that's split in two, and each two that are joined, among the other changes in a paste.
fn reflows_among(typed: [Text], lines: [Line]) -> List<Reflow> {
  texts = texts_of(lines)
  (old_texts, new_texts) = (Set.of(texts), Set.of(typed))
  var made = Map<(Text, Size), Size>()
  for at, text in typed {
    if old_texts.has(text) { continue }
    for size in 1..=2 {
      if words_at(typed, at, size) is some(words) { made[(words, size)] = at }
    }
  }

  var reflows = List<Reflow>(), done: Size = 0
  for at, text in texts {
    for (size, new_size) in [(1, 2), (2, 1)] {
      if at < done or new_texts.has(text) { continue }
      from = made.get((words_at(texts, at, size) else continue, new_size)) else continue
      reflows.push(Reflow { at, was: lines[at..at + size], now: typed[from..from + new_size] })
      done = at + size
    }
  }

  reflows
}

// The letters and digits of `size` lines from `at` on, if each of them has some.
fn words_at(texts: [Text], at: Size, size: Size) -> Text? {
  if size > texts.size - at { return none }
  parts = texts[at..at + size].map(text => run_together([text]))
  if parts.has("") { none } else { parts.join("") }
}

// Just the letters and digits.
fn run_together(texts: [Text]) -> Text {
  unicode.split_where(texts.join(""), c => not unicode.is_word_char(c)).join("")
}

// Joining "Pho" and "with beef" changes the dish's name until she parts the words. If that may be
// the change, this gives the text with the two lines apart again.
pub fn unjoined(draft: Draft, typed: [Text]) -> List<Text>? {
  if draft.deleted.is_empty() { return none }
  at = try only_change(typed, texts_of(draft.lines))
  if draft.lines_with_work().has(draft.lines[at].id) { return none }
  typed[..at] + (try joined_from(draft.lines[at].text, typed[at], draft.deleted)) + typed[at + 1..]
}

// The texts of two `deleted` lines, if the line that `was` is those joined, and `now` differs from
// it only in spaces and punctuation.
fn joined_from(was: Text, now: Text, deleted: [Line]) -> List<Text>? {
  words = run_together([now])
  if words != run_together([was]) { return none }
  texts = texts_of(deleted).filter(text => not text.is_blank())
  for at in 0..texts.size {
    if words_at(texts, at, 2) == words { return texts[at..at + 2] }
  }

  none
}

// Makes the `reflows`, and no other change to the text. `before` is the draft's outline.
pub fn reflow_lines(edit draft: Draft, reflows: [Reflow], before: Outline) -> Replaced {
  typed = reflowed(draft.lines, reflows)
  heirs = heirs_in(draft, reflows, typed, before)
  hand_down(edit draft, heirs, reflows, typed)
}

// The lines that keep their ids through the `reflows`, with their new texts. One that has a name
// has to be read under it still, so its heirs are tried in turn. Reading is slow, so each turn
// tries one for every reflow.
fn heirs_in(draft: Draft, reflows: [Reflow], typed: [Text], before: Outline) -> List<Line> {
  worked_on = draft.lines_with_work()
  var heirs = List<Line>(), unsettled = List<List<Line>>()
  for reflow in reflows {
    lines = reflow.heirs(worked_on)
    if reflow.shared_role(draft.roles) is not none {
      heirs.push(lines[0])
    } else {
      unsettled.push(lines.filter(line => first_on(line, before) is not none))
    }
  }

  for turn in 0..(unsettled.map(lines => lines.size).max() else 0) {
    tries = unsettled.filter_map(lines => lines.get(turn))
    if tries.is_empty() { break }
    var tried = copy draft
    heirs.extend(tries)
    _ = hand_down(edit tried, heirs, reflows, typed)
    after = tried.outline()
    missed = tries.filter(line => first_on(line, after) != first_on(line, before))
    heirs.retain(line => not missed.has(line))
    unsettled.retain(lines => lines.any(line => missed.has(line)))
  }

  heirs
}

// Replaces the lines, given what the `heirs` have become. A role such as "Leave out" goes to each
// piece of its line.
fn hand_down(edit draft: Draft, heirs: [Line], reflows: [Reflow], typed: [Text]) -> Replaced {
  shared_roles = reflows.map(it => it.shared_role(draft.roles))
  remember_roles(edit draft, reflows)
  for edit line in draft.lines {
    line.text = heirs.first_where(it => it.id == line.id)?.text else continue
  }

  replaced = replace_lines(edit draft, typed)
  for index, made in made_by(reflows, draft.lines) {
    role = shared_roles[index] else continue
    for line in made {
      if not line.text.is_blank() and is_part_of(draft.roles.get(line.id) else role, role) {
        draft.roles[line.id] = role
      }
    }
  }

  replaced
}

// A dish that's joined to a line such as one that's left out is given the role that it had, so that
// it isn't taken for a piece of that line if they're parted again. A real piece needs none.
fn remember_roles(edit draft: Draft, reflows: [Reflow]) {
  joins = reflows.filter(it => it.was.size > 1 and it.shared_role(draft.roles) is not none)
  if joins.is_empty() { return }
  Reading { scans, roles } = draft.reading()
  for join in joins {
    whole = join.shared_role(draft.roles) else panic("it has one")
    for line in join.was.filter(it => not it.text.is_blank())[1..] {
      had = roles[scans.find_where(it => it.line.id == line.id) else continue]
      if is_part_of(had, whole) {
        _ = draft.roles.swap_remove(line.id)
      } else {
        draft.roles[line.id] = had
      }
    }
  }
}

// The text with these reflows, and no other change.
fn reflowed(lines: [Line], reflows: [Reflow]) -> List<Text> {
  var texts = texts_of(lines)
  for it in reverse reflows {
    texts = texts[..it.at] + it.now + texts[it.at + it.was.size..]
  }

  texts
}

// The lines that each reflow made, among the `lines` of that text.
fn made_by(reflows: [Reflow], lines: [Line]) -> List<List<Line>> {
  var made = List<List<Line>>(), added = 0
  for it in reflows {
    made.push(lines[it.at + added..it.at + added + it.now.size])
    added += it.now.size - it.was.size
  }

  made
}

// Each line that has work, with each text that it may have become.
fn Reflow.heirs(self, worked_on: Set<Int>) -> List<Line> {
  texts = @now.filter(text => not text.is_blank())
  @was
    .filter(line => worked_on.has(line.id) and not line.text.is_blank())
    .flat_map(line => texts.map(text => Line { ..line, text }))
}

// The role that she chose for its first line, if that has no name to go by. Such a line is no less
// left out, or a description, for being cut in pieces.
fn Reflow.shared_role(self, chosen: Map<Int, Role>) -> Role? {
  role = try chosen.get((try @was.first_where(line => not line.text.is_blank())).id)
  if role is :heading | :dish | :dish_extra | :section_extra { none } else { role }
}

// Whether a line whose role is `part` can be a piece of one whose role is `whole`.
fn is_part_of(part: Role, whole: Role) -> Bool {
  part == whole or (whole == :skip and part is :description | :sizes | :dish_extra)
}

// What a line is read as, if it has a name.
fn first_on(line: Line, outline: Outline) -> (Kind, Text)? {
  entry = try outline.entries.first_where(it => it.spot.line == line.id)
  (entry.kind, entry.fields.name)
}

// An extra goes by its name to whichever line it's on now. One whose name is cut, or runs into the
// next line, leaves its work where it is until that's undone. `lines` are those of `after`.
pub fn moves_in(reflows: [Reflow], before: Outline, after: Outline, lines: [Line]) -> Moves {
  var moves = Moves {}
  for index, made in made_by(reflows, lines) {
    (were, are) = (extras_on(reflows[index].was, before), extras_on(made, after))
    var sources = List<Size?>.filled(are.size, none)
    pair_up(edit sources, are.map(it => it.fields.name), were.map(it => it.fields.name))
    for at, source in sources {
      from = source else continue
      moves.spots[were[from].spot] = are[at].spot

      // Whatever was left at its new spot isn't its own.
      _ = moves.spots.get_or_insert(are[at].spot, none)
    }
  }

  moves
}

fn extras_on(lines: [Line], outline: Outline) -> List<Entry> {
  outline.entries.filter(it => it.spot.part > 0 and lines.any(line => line.id == it.spot.line))
}
