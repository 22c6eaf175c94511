// Finds which of the lines in a new text were there before.

// A line's text, and the nearest line above it that's in both the old text and the new just once.
// That tells the "Chicken 5" among the soups from the one among the curries.
type Place { text: Text, under: Text? }

// Where each of the `typed` lines is in `lines + deleted`, if it's there. No two are given the
// same.
pub fn sources_of(typed: [Text], lines: [Text], deleted: [Text]) -> List<Size?> {
  landmarks = landmarks_in(typed, lines + deleted)
  places = places_of(typed, landmarks)
  live_places = places_of(lines, landmarks)
  earlier = live_places + places_of(deleted, landmarks)

  var sources = List<Size?>.filled(typed.size, none)
  (start, end) = unchanged_ends(live_places, places)
  for at in 0..start { sources[at] = at }

  // Only after a cut, a paste or a change to one line are the last lines surely the ones they were.
  (removed, added) = (lines.size - start - end, typed.size - start - end)
  if removed == 0 or added == 0 or (removed == 1 and added == 1) {
    for back in 1..=end { sources[typed.size - back] = lines.size - back }
  }

  pair_up(edit sources, places, earlier)

  // What's left has moved on its own.
  pair_up(edit sources, typed, lines + deleted)
  sources
}

fn landmarks_in(typed: [Text], earlier: [Text]) -> Set<Text> {
  var counts = Map<Text, (Int, Int)>()
  for text in typed { counts.get_or_insert(text, (0, 0)).0 += 1 }
  for text in earlier { counts.get_or_insert(text, (0, 0)).1 += 1 }
  Set.of(typed.filter(text => counts.get(text) == (1, 1) and not text.is_blank()))
}

fn places_of(lines: [Text], landmarks: Set<Text>) -> List<Place> {
  var places = List<Place>(), under: Text? = none
  for text in lines {
    if landmarks.has(text) { under = text }
    places.push(Place { text, under })
  }

  places
}

// How many lines are the same at the start, and then how many at the end.
fn unchanged_ends(lines: [Place], typed: [Place]) -> (Size, Size) {
  most = min(lines.size, typed.size)
  var start: Size = 0, end: Size = 0
  while start < most and lines[start] == typed[start] { start += 1 }
  while start + end < most and lines[lines.size - 1 - end] == typed[typed.size - 1 - end] {
    end += 1
  }

  (start, end)
}

// Gives each line that has no source yet the first one that's free and just like it.
fn pair_up<T: Key + Copy + Owned>(edit sources: [Size?], typed: [T], earlier: [T]) {
  taken = Set.of(sources.filter_map(source => source))
  var free = Map<T, List<Size>>()
  for at, line in reverse earlier {
    if not taken.has(at) { free.get_or_insert(line, []).push(at) }
  }

  for at, line in typed {
    if sources[at] is none and edit free.get(line) is some(places) { sources[at] = places.pop() }
  }
}
