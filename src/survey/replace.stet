// Replaces a survey's inaccessible sites.

part of sitesample

// Replaces an inaccessible site, given by its candidate's index, with its own stratum's next unused
// reserve, and returns that. It takes the same place in the stratum's order and in the survey's.
pub fn Survey.replace(edit self, index: Int) -> SurveySite fails ReplaceError {
  spec before = old self

  claim succeeds == any place, site in before.sites {
    site.index == index and before.strata[before.order[place].stratum].reserves.size > 0
  }

  claim if fails { identical(self, before) }
  claim @sites.size == before.sites.size and @strata.size == before.strata.size
  claim if succeeds {
    any place, site in before.sites {
      site.index == index and @is_after_replacing(before, place, result)
    }
  }

  place = @sites.find_where(site => site.index == index) else fail :not_in_sample(index)
  turn = @order[place]
  edit stratum = @strata[turn.stratum]
  reserve = take_reserve(edit stratum.reserves, edit stratum.replacements)
  stratum.sites[turn.at] = reserve
  @inaccessible.push(@sites[place])
  @sites[place] = reserve
  reserve
}

// The site at this place has given way to its stratum's first reserve, and nothing else has moved.
spec fn Survey.is_after_replacing(self, before: Survey, place: Int, reserve: SurveySite) -> Bool {
  turn = before.order.get(place) else return false
  reserve.stratum == before.sites[place].stratum
    and identical(@sites, before.sites.with_item_at(place, reserve))
    and identical(@inaccessible, before.inaccessible + [before.sites[place]])
    and @strata.size == before.strata.size
    and every at, stratum in before.strata {
      if at == turn.stratum {
        @strata[at].name == stratum.name
          and identical(@strata[at].sites, stratum.sites.with_item_at(turn.at, reserve))
          and identical([reserve] + @strata[at].reserves, stratum.reserves)
      } else {
        identical(@strata[at], stratum)
      }
    }
}
