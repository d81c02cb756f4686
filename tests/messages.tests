import sitesample { DrawError, ReplaceError }

fn draw_message(error: DrawError) -> Text { "{error}" }
fn replace_message(error: ReplaceError) -> Text { "{error}" }

test draw_message {
  :bad_coordinates(7)    => "the candidate at index 7 has a coordinate that isn't a number from -1e15 to 1e15"
  :bad_weight(7)         => "the candidate at index 7 has a negative or non-finite weight"
  :size_below_one        => "a sample needs at least one site"
  :negative_reserves     => "the number of reserves is negative"
  :too_few_candidates(7) => "more sites were requested than the 7 that have a positive weight"
}

test replace_message {
  :not_in_sample(7) => "the candidate at index 7 isn't one of the sites to visit"
  :no_reserves_left => "there are no reserves left"
}
