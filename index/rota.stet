// Says whether a period's visits to a place were all to one site, without reading those visits.
//
// In order of day, the visits fall into *stints*, each of which is a run of visits to one site. A
// period has two sites exactly when it has the end of one stint and the start of the next.
import ../succinct/packed { Number, Packed }
import ../succinct/rising { Rising }
import ./days { Day, Days }

// A day on which a site had a sighting of an ordinary species.
pub data Visit { day: Day, site: u32 }

data Stint { site: u32, first_day: Day, last_day: Day }

// The stints are kept a column at a time.
pub type Rota {
  sites: Packed,
  first_days: Rising,
  last_days: Rising,
  stints: ProofOnly<List<Stint>>,
  pub readonly visits: ProofOnly<List<Visit>>,
}
  claim are_stints(@stints, @visits)
  claim @sites.size == @stints.size
    and @first_days.size() == @stints.size
    and @last_days.size() == @stints.size
    and @last_days.never_falls()
  claim every at, stint in @stints {
    @sites.numbers[at] == stint.site
      and @first_days.number(at) == stint.first_day
      and @last_days.number(at) == stint.last_day
  }

// Each stint starts and ends with a visit, and is at another site than the one before it. Each
// visit is in a stint.
spec fn are_stints(stints: [Stint], visits: [Visit]) -> Bool {
  (every stint in stints {
    stint.first_day <= stint.last_day
      and visits.has(Visit { day: stint.first_day, site: stint.site })
      and visits.has(Visit { day: stint.last_day, site: stint.site })
  })
    and (every at in 1..stints.size { stints[at - 1].site != stints[at].site })
    and (every later, stint in stints {
      every earlier in 0..later { stints[earlier].last_day <= stint.first_day }
    })
    and every visit in visits {
      any stint in stints {
        stint.site == visit.site and stint.first_day <= visit.day <= stint.last_day
      }
    }
}

// The visits may be in any order.
pub fn Rota.new(take visits: List<Visit>) -> Rota {
  claim every visit: Visit { result.visits.has(visit) == (old visits).has(visit) }

  visits.sort_by_int(visit => Int(visit.day))
  stints = stints_of(visits)
  Rota {
    sites: Packed.of(stints.map(stint => Number(stint.site))),
    first_days: Rising.new(stints.size, at => Int(stints[at].first_day)),
    last_days: Rising.new(stints.size, at => Int(stints[at].last_day)),
    stints: proof_only(stints),
    visits: proof_only(visits),
  }
}

fn stints_of(visits: [Visit]) -> List<Stint> {
  proved require every later, visit in visits {
    every earlier in 0..later { visits[earlier].day <= visit.day }
  }

  claim are_stints(result, visits)

  var stints = List<Stint>()
  for done, visit in visits {
    // The visits are in order, so each one either lengthens the last stint or follows it.
    invariant are_stints(stints, visits[..done])

    if edit stints.last() is some(stint) and stint.site == visit.site {
      stint.last_day = visit.day
    } else {
      stints.push(Stint { site: visit.site, first_day: visit.day, last_day: visit.day })
    }
  }

  stints
}

// Which sites had visits in a period. The one that `at_most` names may have had none in it.
pub type Visited = nowhere | at_most(u32) | several

pub spec fn Visited.is_true_of(self, visits: [Visit], first: Day, last: Day) -> Bool {
  match self {
    :nowhere => every visit in visits { not first <= visit.day <= last }
    :at_most(site) => (any visit in visits { visit.site == site }) and every visit in visits {
      if first <= visit.day <= last { visit.site == site }
    }
    :several => any a in visits {
      any b in visits {
        a.site != b.site and first <= a.day <= last and first <= b.day <= last
      }
    }
  }
}

// Which sites had visits from one day to another, including both.
pub fn Rota.visited(self, first: Day, last: Day) -> Visited {
  claim result.is_true_of(@visits, first, last)

  count = @sites.size
  at = @last_days.exactly(@last_days.near(0, count, Int(first)))
  if at == count { return :nowhere }
  if at + 1 < count and @first_days.get(at + 1) <= last { return :several }
  :at_most(u32(@sites.get(at)))
}

// The days of the first visit and the last, if there were any.
pub fn Rota.days(self) -> Days? {
  claim match result {
    some(run) => every visit in @visits { run.has(visit.day) }
    none => @visits.is_empty()
  }

  if @sites.size == 0 { return none }
  Days { first: Day(@first_days.get(0)), last: Day(@last_days.get(@sites.size - 1)) }
}

// The memory that the stints take.
pub fn Rota.bits(self) -> Int { @sites.bits() + @first_days.bits() + @last_days.bits() }
