import sitesample { DrawError, KeepError, ReplaceError, SurveyError }

fn draw_message(error: DrawError) -> Text { "{error}" }
fn keep_message(error: KeepError) -> Text { "{error}" }
fn replace_message(error: ReplaceError) -> Text { "{error}" }
fn survey_message(error: SurveyError) -> Text { "{error}" }

test draw_message {
  :bad_coordinates(7)    => "the candidate at index 7 has a coordinate that isn't a number from -1e15 to 1e15"
  :bad_weight(7)         => "the candidate at index 7 has a negative or non-finite weight"
  :size_below_one        => "a sample needs at least one site"
  :negative_reserves     => "the number of reserves is negative"
  :too_few_candidates(7) => "more sites were requested than the 7 that have a positive weight"
}

test keep_message {
  :not_a_candidate(-7)        => "there's no candidate at index -7 to keep"
  :zero_weight(7)             => "the candidate at index 7 can't be kept, since its weight is 0"
  :too_many_kept(7)           => "the size has to be more than the number of kept plots, 7"
  :too_many_kept_in("fen", 7) => `the size of the stratum "fen" has to be more than its number of kept plots, 7`
}

test replace_message {
  :not_in_sample(7) => "the candidate at index 7 isn't one of the sites to visit"
  :no_reserves_left => "there are no reserves left"
}

test survey_message {
  :empty_plan                             => "the plan has no strata"
  :repeated_stratum("fen")                => `the stratum "fen" is in the plan twice`
  :bad_candidate(:bad_weight(7))          => "the candidate at index 7 has a negative or non-finite weight"
  :unknown_stratum(7)                     => "the candidate at index 7 has a stratum that isn't in the plan"
  :bad_stratum("fen", :negative_reserves) => `in the stratum "fen", the number of reserves is negative`
}
