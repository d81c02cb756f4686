// Code as a program that keeps no plots may have written it. If this stops compiling, a new case or
// a new type of failure has broken such programs.
import sitesample { draw, draw_survey, inclusion_chances, survey_chances }

fn advice_on_a_sample(size: Int) -> Str {
  {
    _ = (draw([], size, 0, () => 0.5), inclusion_chances([], size))
  } catch error {
    return match error {
      :bad_coordinates(_) | :bad_weight(_) => "mend the candidates"
      :size_below_one | :negative_reserves | :too_few_candidates(_) => "mend the numbers"
    }
  }

  "go"
}

fn advice_on_a_survey() -> Str {
  {
    _ = (draw_survey([], [], () => 0.5), survey_chances([], []))
  } catch error {
    return match error {
      :bad_candidate(_) | :unknown_stratum(_) => "mend the candidates"
      :empty_plan | :repeated_stratum(_) | :bad_stratum(_, _) => "mend the plan"
    }
  }

  "go"
}

test "a program that keeps no plots has no new refusals to match" {
  expect advice_on_a_sample(0) == "mend the numbers"
  expect advice_on_a_survey() == "mend the plan"
}
