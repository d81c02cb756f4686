// Scores how evenly a sample represents the candidates (Stevens and Olsen, 2004).

import ./chances
import ./frame { Entry }
import ./nearest { Tree }

// Each entry gives its chance to the nearest site, or in equal parts to the sites that tie. In a
// perfectly even sample every site collects 1, and the score is the mean squared difference from 1.
// The sites may be those of a sample, a stratum or a whole survey.
pub fn score<S>(entries: [Entry], sites: [S], index_of: fn(S) -> Size) -> F64 {
  site_indexes = Set.of(sites.map(index_of))

  // Sites that coincide are searched as one spot, or each entry near them would visit them all.
  var points = entries.filter(entry => site_indexes.has(entry.index)).map(entry => entry.point)
  points.sort_by(point => (point.x, point.y))
  spots = points.chunks_by(point => point)
  tree = Tree(spots.map(spot => spot[0]))

  // Entries that coincide are neighbors on the line. They share one search, since it may have to
  // visit every site.
  var collected_by_each = List.filled(spots.size, 0.0)
  for crowd in entries.chunks_by(entry => entry.point) {
    tied = tree.nearest(crowd[0].point)
    part = crowd.sum(entry => chances.chance(entry.length)) / F64(tied.sum(at => spots[at].size))
    for at in tied { collected_by_each[at] += part }
  }

  var total = 0.0
  for at, collected in collected_by_each {
    total += F64(spots[at].size) * (collected - 1.0).powi(2)
  }

  total / F64(points.size)
}
