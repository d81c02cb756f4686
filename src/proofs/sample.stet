// Lemmas for `draw_keeping`. They carry what's known of the chosen places on the line over to the
// sites at those places.

part of sitesample

// Each site is the entry at its place, with that entry's chance.
spec fn are_at(chosen: [Site], places: [Size], line: [Entry]) -> Bool {
  chosen.size == places.size and every visit, at in places {
    at < line.size
      and chosen[visit].index == line[at].index
      and identical(chosen[visit].chance, chances.chance(line[at].length))
  }
}

proof fn places_give_sites(chosen: [Site], places: [Size], line: [Entry], candidates: [Candidate]) {
  require are_at(chosen, places, line), places.all_distinct(at => at)
  require frame.are_drawn_from(line, candidates)
  claim chosen.all_distinct(site => site.index)
  claim every site in chosen { chances.is_chance(site.chance) }
}

// The first `size` sites are the marked entries, and those include every one that's a step long.
proof fn marks_give_main_sites(
  chosen: [Site],
  places: [Size],
  line: [Entry],
  start: Int,
  size: Int,
) {
  require are_at(chosen, places, line), 0 <= size <= places.size
  require line.all_distinct(entry => entry.index)
  require every at in places[..size] { steps.is_marked(line, start, at) }
  require every at in 0..line.size {
    if steps.is_marked(line, start, at) { places[..size].has(at) }
  }

  claim identical(chosen[..size] + chosen[size..], chosen)
  claim are_marked(chosen[..size], line, start)
  claim every entry in line {
    if entry.length == chances.step {
      chosen[..size].any(site => site.index == entry.index and site.chance == 1.0)
    }
  }
}
