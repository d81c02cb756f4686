// Plans a survey of a lake, where the shallows along the shore are sampled twice as densely as the
// open water. One site turns out to be inaccessible, and is replaced.
import random
import sitesample { Candidate, Sample, Site }

const columns = 32
const rows = 16

fn lake() -> List<Candidate> {
  List.filled_by(columns * rows, at => {
    (x, y) = (F64(at % columns), F64(at / columns))
    from_middle = ((x - 15.5) / 16.0).hypot((y - 7.5) / 8.0)
    weight = if from_middle > 1.0 { 0.0 } else if from_middle > 0.75 { 2.0 } else { 1.0 }
    Candidate { x, y, weight }
  })
}

// Numbers the sites in visiting order, and marks the unused reserves with a +.
fn print_map(candidates: [Candidate], sample: Sample) {
  var cells: List<Text> = candidates.map(candidate => {
    if candidate.weight == 0.0 { "" } else if candidate.weight == 1.0 { "." } else { ":" }
  })

  for site in sample.reserves { cells[site.index] = "+" }
  for site in sample.inaccessible { cells[site.index] = "x" }
  for at, site in sample.sites { cells[site.index] = "{at + 1}" }
  for row in cells.chunks(columns) {
    Console.print(row.map(cell => cell.pad_start(2)).join("").trim_end())
  }
}

fn describe(site: Site) -> Text { "({site.x}, {site.y}), chance {site.chance.to_fixed(3)}" }

fn main() {
  candidates = lake()
  var rng = random.new(2027)
  var sample = sitesample.draw(candidates, size: 9, reserves: 5, () => rng.float())
  for at, site in sample.sites { Console.print("Site {at + 1}: {describe(site)}") }
  Console.print("Score: {sample.score().to_fixed(3)}")

  replacement = sample.replace(sample.sites[2].index)
  Console.print("\nSite 3 is inaccessible (x). Go to {describe(replacement)}")
  Console.print("Score: {sample.score().to_fixed(3)}\n")
  print_map(candidates, sample)
}
