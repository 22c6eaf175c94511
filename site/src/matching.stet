// Finds which of the lines in a new text were there before, and which of the extras on them.
import ./reading/outline { Outline }
import ./reading/scans { Line }
import ./rules/menu { Spot }

// A line's text, and the nearest line above it that's in both the old text and the new just once.
// That tells the "Chicken 5" among the soups from the one among the curries.
type Place { text: Text, under: Text? }

// Where each of the `typed` lines is in `lines + deleted`, if it's there. No two are given the
// same.
pub fn sources_of(typed: [Text], lines: [Text], deleted: [Text]) -> List<Size?> {
  landmarks = landmarks_in(typed, lines + deleted)
  places = places_of(typed, landmarks)
  live_places = places_of(lines, landmarks)
  earlier = live_places + places_of(deleted, landmarks)

  var sources = List<Size?>.filled(typed.size, none)
  (start, end) = unchanged_ends(live_places, places)
  for at in 0..start { sources[at] = at }

  // Only after a cut, a paste or a change to one line are the last lines surely the ones they were.
  (removed, added) = (lines.size - start - end, typed.size - start - end)
  if removed == 0 or added == 0 or (removed == 1 and added == 1) {
    for back in 1..=end { sources[typed.size - back] = lines.size - back }
  }

  pair_up(edit sources, places, earlier)

  // What's left has moved on its own.
  pair_up(edit sources, typed, lines + deleted)
  sources
}

fn landmarks_in(typed: [Text], earlier: [Text]) -> Set<Text> {
  var counts = Map<Text, (Int, Int)>()
  for text in typed { counts.get_or_insert(text, (0, 0)).0 += 1 }
  for text in earlier { counts.get_or_insert(text, (0, 0)).1 += 1 }
  Set.of(typed.filter(text => counts.get(text) == (1, 1) and not text.is_blank()))
}

fn places_of(lines: [Text], landmarks: Set<Text>) -> List<Place> {
  var places = List<Place>(), under: Text? = none
  for text in lines {
    if landmarks.has(text) { under = text }
    places.push(Place { text, under })
  }

  places
}

// How many lines are the same at the start, and then how many at the end.
pub fn unchanged_ends<T: Equal>(lines: [T], typed: [T]) -> (Size, Size) {
  most = min(lines.size, typed.size)
  var start: Size = 0, end: Size = 0
  while start < most and lines[start] == typed[start] { start += 1 }
  while start + end < most and lines[lines.size - 1 - end] == typed[typed.size - 1 - end] {
    end += 1
  }

  (start, end)
}

// Gives each line that has no source yet the first one that's free and just like it.
pub fn pair_up<T: Key + Copy + Owned>(edit sources: [Size?], typed: [T], earlier: [T]) {
  taken = Set.of(sources.filter_map(source => source))
  var free = Map<T, List<Size>>()
  for at, line in reverse earlier {
    if not taken.has(at) { free.get_or_insert(line, []).push(at) }
  }

  for at, line in typed {
    if sources[at] is none and edit free.get(line) is some(places) { sources[at] = places.pop() }
  }
}

// The lines that changed while those above and below them didn't, each as its position in `typed`
// and in `lines`. `sources` has where the unchanged lines were.
pub fn changed_in_place(typed: [Text], lines: [Text], sources: [Size?]) -> List<(Size, Size)> {
  // Blank lines are all alike, so only the others show where a line was.
  var anchors: List<(Int, Int)> = [(-1, -1)]
  for at, source in sources {
    if source is some(from) and from < lines.size and not typed[at].is_blank() {
      anchors.push((at, from))
    }
  }

  anchors.push((typed.size, lines.size))
  var pairs = List<(Size, Size)>(), taken = Set.of(sources.filter_map(source => source))
  for next in 1..anchors.size {
    (above, below) = (anchors[next - 1], anchors[next])
    for at in above.0 + 1..below.0 {
      from = places_between(above, below, at).first_where(from => {
        lines.get(from)?.is_blank() == false
          and not (typed[at].is_blank() or taken.has(from))
          and lines.get(from - 1) == typed.get(at - 1)
          and lines.get(from + 1) == typed.get(at + 1)
      }) else continue

      taken.add(from)
      pairs.push((at, from))
    }
  }

  pairs
}

// Where a line may have been. If lines came or went between its anchors, it has to be next to one.
fn places_between(above: (Int, Int), below: (Int, Int), at: Int) -> List<Int> {
  (from_above, from_below) = (above.1 + (at - above.0), below.1 - (below.0 - at))
  var places = List<Int>()
  if at == above.0 + 1 or from_above == from_below { places.push(from_above) }
  if at == below.0 - 1 { places.push(from_below) }
  places
}

// A line's text before and after a raise was kept in it.
pub data Rewording { line: Int, was: Text, now: Text }

// The other text of each line that's `typed` in that, by its id. One line's old text may be
// another's new one, so whichever version has more of the typed lines goes first.
pub fn other_versions(
  typed: [Text],
  lines: [Line],
  deleted: [Line],
  rewordings: [Rewording],
) -> Map<Int, Text> {
  var found = Map<Int, Text>()
  if rewordings.is_empty() { return found }
  (earlier, by_line) = (lines + deleted, Map.of(rewordings, it => (it.line, it)))
  texts = earlier.map(line => line.text)
  others = earlier.map(line => match by_line.get(line.id) {
    some(it) => if line.text == it.was { it.now } else { it.was }
    none => line.text
  })

  present = sources_of(typed, texts[..lines.size], texts[lines.size..])
  swapped = sources_of(typed, others[..lines.size], others[lines.size..])
  is_mostly_other = swapped.count(it => it is not none) > present.count(it => it is not none)
  taken = Set.of(present.filter_map(source => source))
  for at, source in swapped {
    from = source else continue
    is_free = is_mostly_other or (present[at] is none and not taken.has(from))
    if is_free and others[from] != texts[from] { found[earlier[from].id] = others[from] }
  }

  found
}

// The position of the one line that differs, if there's no other change.
pub fn only_change(typed: [Text], lines: [Text]) -> Size? {
  if typed.size != lines.size { return none }
  changed = List.filled_by(typed.size, at => at).filter(at => typed[at] != lines[at])
  if changed.size == 1 { changed[0] } else { none }
}

// The extras that are at other spots in `after` than in `before`, or that have lost theirs.
pub data Moves { spots: Map<Spot, Spot?> = Map() }

pub fn Moves.of(self, spot: Spot) -> Spot? { @spots.get(spot) else spot }

// An extra's spot is its place on its line. It goes by its name if others come, go or move there.
pub fn moves_between(before: Outline, after: Outline) -> Moves {
  var moves = Moves {}
  earlier = extras_by_line(before)
  for line, names in extras_by_line(after) {
    were = earlier.get(line) else continue
    if were == names { continue }
    var sources = List<Size?>.filled(names.size, none)
    pair_up(edit sources, names, were)
    for at in 0..max(were.size, names.size) {
      is_taken = sources.get(at) is some(source)
        and (source is not none or (at < were.size and were.size != names.size))
      to = sources.find(at).map(found => Spot { line, part: found + 1 })
      if to is not none or is_taken { moves.spots[Spot { line, part: at + 1 }] = to }
    }
  }

  moves
}

fn extras_by_line(outline: Outline) -> Map<Int, List<Text>> {
  var names = Map<Int, List<Text>>()
  for entry in outline.entries {
    if entry.spot.part > 0 {
      names.get_or_insert(entry.spot.line, []).push(entry.fields.name)
    }
  }

  names
}
