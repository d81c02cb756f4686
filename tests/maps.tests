// Candidates that several test files use.
import sitesample { Candidate }

// Candidates in a row, one for each weight.
pub fn row(weights: [F64]) -> List<Candidate> {
  List.filled_by(weights.size, at => Candidate { x: F64(at), y: 0.0, weight: weights[at] })
}
