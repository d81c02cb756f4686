// Lemmas for the claims in survey.stet.

part of sitesample

// Counting sites by their stratum's name is the same as counting turns by its position in the plan.
proof fn fair_turns_give_fair_order(
  order: [Turn],
  sizes: [Size],
  sites: [SurveySite],
  plan: [StratumPlan],
) {
  require plan.all_distinct(wanted => wanted.name)
  require sizes.size == plan.size, every at, size in sizes { size == plan[at].size }
  require sites.size == order.size, order.size == sizes.sum()
  require every place, turn in order {
    turn.stratum < plan.size and sites[place].stratum == plan[turn.stratum].name
  }

  require every stop in 0..=order.size { turns.are_fair(order[..stop], sizes) }
  claim is_fair_order(sites, plan)

  prove every at, wanted in plan {
    every stop in 0..=sites.size {
      visits_to(sites[..stop], wanted.name) == turns.places_of(order[..stop], at)
    }
  }
}
