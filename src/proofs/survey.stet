// Lemmas for the claims in src/survey/draw.stet.

part of sitesample

// Counting sites by their stratum's name is the same as counting turns by its position in the plan.
proof fn fair_turns_give_fair_order(
  order: [Turn],
  sizes: [Size],
  sites: [SurveySite],
  plan: [StratumPlan],
) {
  require plan.all_distinct(wanted => wanted.name)
  require sizes.size == plan.size, every at, size in sizes { size == plan[at].size }
  require sites.size == order.size, order.size == sizes.sum()
  require every place, turn in order {
    turn.stratum < plan.size and sites[place].stratum == plan[turn.stratum].name
  }

  require every stop in 0..=order.size { turns.are_fair(order[..stop], sizes) }
  claim is_fair_order(sites, plan)

  prove every at, wanted in plan {
    every stop in 0..=sites.size {
      visits_to(sites[..stop], wanted.name) == turns.places_of(order[..stop], at)
    }
  }
}

// Every kept plot is in some group, so it's a certain site of that group's stratum.
proof fn kept_plots_are_certain(
  drawn: [Stratum],
  groups: [Group],
  candidates: [SurveyCandidate],
  plan: [StratumPlan],
  keep: [Int],
) {
  require strata.can_be_drawn(candidates, plan), strata.can_be_kept(candidates, plan, keep)
  require groups.size == plan.size, drawn.size == plan.size
  require every at, group in groups {
    group.is_for(plan[at].name, candidates, keep) and drawn[at].keeps(group)
  }

  claim every index in keep {
    any stratum in drawn { is_certain_in(stratum.sites, index) }
  }
}

// A certain site of any stratum is in the visiting order.
proof fn certain_sites_are_visited(
  order: [Turn],
  sizes: [Size],
  sites: [SurveySite],
  drawn: [Stratum],
  keep: [Int],
) {
  require sizes.size == drawn.size, every at, stratum in drawn { sizes[at] == stratum.sites.size }
  require sites.size == order.size, order.size == sizes.sum()
  require turns.are_in_own_order(order, sizes)
  require every stop in 0..=order.size { turns.are_fair(order[..stop], sizes) }
  require every place, turn in order { identical(sites[place], drawn[turn.stratum].sites[turn.at]) }
  require every index in keep {
    any stratum in drawn { is_certain_in(stratum.sites, index) }
  }

  claim every index in keep { is_certain_in(sites, index) }

  prove turns.are_fair(order[..order.size], sizes)
  prove every at, stratum in drawn {
    every own, site in stratum.sites {
      any each in sites { identical(each, site) }
    }
  } by {
    turns.none_is_missed(order, sizes, at, own)
  }
}
