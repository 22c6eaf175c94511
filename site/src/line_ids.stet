// Gives each line of a new text its id. A line's work goes by its id, so this settles which lines
// keep theirs.
import ./draft { Draft, Emptied }
import ./matching { changed_in_place, only_change, other_versions, sources_of }
import ./reading/scans { Line, texts_of }

// `stayed` has the ids of the lines that were in the text before, and still are.
pub data Replaced { stayed: Set<Int>, are_figures_retyped: Bool }

// The lines whose prices may have been retyped. A dish's price can be on any line under it, so
// retyping one figure puts them all in question.
pub fn Replaced.maybe_retyped(take self) -> Set<Int> {
  if @are_figures_retyped { @stayed } else { Set() }
}

// A line keeps its id, and so the work that was done on it, if it's unchanged or its neighbors are.
pub fn replace_lines(edit draft: Draft, typed: [Text]) -> Replaced {
  follow_emptied(edit draft, only_change(typed, texts_of(draft.lines)), typed)
  var are_figures_retyped = follow_versions(edit draft, typed)
  (earlier, texts, worked_on) =
    (draft.lines + draft.deleted, texts_of(draft.lines), draft.lines_with_work())
  var sources = sources_of(typed, texts, texts_of(draft.deleted))
  for (at, from) in changed_in_place(typed, texts, sources) {
    (was, now) = (figures_apart(texts[from]), figures_apart(typed[at]))

    // A deleted line may come back in place of one that has no work, or be typed again at the end.
    is_replaced = not worked_on.has(earlier[from].id) and was.words != now.words
    if sources[at] is not none and (is_replaced or at == typed.size - 1) { continue }
    sources[at] = from
    if was.figures != now.figures { are_figures_retyped = true }
  }

  var lines = List<Line>()
  for at, source in sources {
    lines.push(Line {
      id: source.map(from => earlier[from].id) else draft.next_id,
      text: typed[at],
    })

    if source is none { draft.next_id += 1 }
  }

  in_use = Set.of(lines.map(line => line.id))
  stayed = Set.of(draft.lines.map(line => line.id).filter(id => in_use.has(id)))
  worked = Set.of(earlier.filter(line => worked_on.has(line.id)).map(line => line.text))
  draft.deleted =
    worth_keeping(draft.lines, in_use, worked) + worth_keeping(draft.deleted, in_use, worked)
  draft.lines = lines
  Replaced { stayed, are_figures_retyped }
}

// If the change is to a line that she has just erased, this puts that back to be changed instead.
fn follow_emptied(edit draft: Draft, changed: Size?, typed: [Text]) {
  emptied = draft.emptied.take()
  at = changed else return
  if emptied is some(it) and it.at == at {
    draft.deleted.retain(line => line.id != it.line.id)
    draft.lines[at] = it.line
  }

  if typed[at].is_blank() and not draft.lines[at].text.is_blank() {
    draft.emptied = Emptied { at, line: draft.lines[at] }
  }
}

// A line that's typed as it was before a raise was kept, or after, is still the same line. This
// puts it in that version, and returns whether that changed any of the text.
fn follow_versions(edit draft: Draft, typed: [Text]) -> Bool {
  kept = draft.kept else return false
  versions = other_versions(typed, draft.lines, draft.deleted, kept.rewordings)
  for edit line in draft.lines { line.text = versions.get(line.id) else continue }
  for edit line in draft.deleted { line.text = versions.get(line.id) else continue }
  draft.lines.any(line => versions.has(line.id))
}

data Parted { words: Text = "", figures: Text = "" }

fn figures_apart(line: Str) -> Parted {
  var parted = Parted {}
  for c in line.chars {
    if c.is_digit() {
      parted.figures.push_char(c)
    } else if c is not '.' | ',' | ' ' {
      parted.words.push_char(c)
    }
  }

  parted
}

// Lines that are deleted together are all kept if one has work, or has a twin that does. The others
// show which twin it is.
fn worth_keeping(lines: [Line], in_use: Set<Int>, worked: Set<Text>) -> List<Line> {
  gone = lines.filter(line => not in_use.has(line.id))
  if gone.any(line => worked.has(line.text)) { gone } else { [] }
}
