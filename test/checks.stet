// Checks that the scripts in this folder share. With no `main`, this isn't run as one of them.
import sitesample { Survey }
import tasks

pub fn check(is_true: Bool, rule: Str) {
  if not is_true { panic("broken rule: {rule}") }
}

// Returns what `work` does, and panics if it needs more processor time than is allowed.
pub fn in_time<R: Copy + Owned, E: Copy>(
  allowed: Duration,
  title: Str,
  work: concurrent fn() -> R fails E,
) -> R fails E {
  tasks.isolated(tasks.Limits { cpu: :total(allowed) }, work) catch tasks.StopReport(report) {
    panic("{title}: {report}")
  }
}

// `members` is how many candidates with weight each stratum has.
pub fn check_weights(survey: Survey, weights: [F64], members: Int) {
  check(weights.all(weight => weight >= 1.0), "no analysis weight is below 1")

  var totals = Map<Text, F64>()
  for place, site in survey.sites { totals.get_or_insert(site.stratum, 0.0) += weights[place] }
  expected = F64(members)
  for _, total in totals {
    check(total.is_near(expected, expected * 1e-9), "a stratum's weights add up to its candidates")
  }
}
