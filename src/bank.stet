// A bank of pumps that share one demand, and the changes that staff make to it. Its other jobs each
// have a part in bank/.
import server/store
import ./choice { Candidate, max_pumps }
import ./demand { Demand }
import ./history
import ./pump { Pump, Report, Role, ServiceRequest, Settings, Terms }
import ./service
import ./units { Amount, Flow, Name }
import ./wear { OverhaulWeek }

part bank/duty, bank/reports, bank/roles, bank/saved, bank/supply
part proofs/reports, proofs/stops

pub data Bank {
  demand: Demand,
  pumps: List<Pump> = [],
  duty: List<Name> = [],
  exercising: Name? = none,
  chosen_at: Moment? = none,  // None if the duty pumps have to be chosen again.
  chosen_for: Flow = 0,       // The demand that they were chosen to meet.
  overhaul_week: OverhaulWeek = OverhaulWeek {},
} where pumps.size <= max_pumps

pub fn Bank.find(self, name: Str) -> Size? { @pumps.find_where(pump => pump.name == name) }

pub fn Bank.has_distinct_names(self) -> Bool {
  every i in 0..@pumps.size {
    every j in 0..i { @pumps[i].name != @pumps[j].name }
  }
}

pub fn Bank.has_released(self, name: Str, terms: Terms?) -> Bool {
  @pumps.any(pump => pump.name == name and pump.is_released() and pump.service?.terms == terms)
}

pub fn Bank.set_settings(edit self, at: Size, settings: Settings) {
  require at < @pumps.size
  claim if (old self).has_distinct_names() { @has_distinct_names() }

  // No pump is counted on for more flow unless its capacity was raised.
  claim if settings.capacity <= (old self).pumps[at].settings.capacity {
    @pumps[at].dependable_flow() <= (old self).pumps[at].dependable_flow()
  }

  // A pump with a higher rating has been improved, so its old flow says nothing about it.
  if settings.capacity > @pumps[at].settings.capacity { @pumps[at].settled_flow = none }
  @pumps[at].settings = settings
  @chosen_at = none
}

// Acts on a change that staff have made.
pub fn Bank.settle(edit self, now: Moment) {
  claim service.only_releases(old @pumps, @pumps, now) and identical(@demand, old @demand)
  claim if (old self).has_distinct_names() { @has_distinct_names() }
  claim service.covers_new_releases(old @pumps, @pumps, @demand, now)

  service.release_due(edit @pumps, @demand, now)
  @review(now)
}

// Asking again keeps the first request's place in the queue. Any terms replace its own, until the
// pump is released.
pub fn Bank.request_service(edit self, at: Size, made_by: Str, now: Moment, terms: Terms? = none) {
  require at < @pumps.size
  claim if (old self).has_distinct_names() { @has_distinct_names() }
  claim @pumps.size == old @pumps.size and @pumps[at].service is not none

  // No other pump is requested, and no request is replaced.
  claim every i, pump in @pumps {
    was = (old self).pumps[i]
    (i == at and (was.service is none or terms is not none) and not was.is_released())
      or identical(pump, was)
      or service.is_proper_release(was, pump, now)
  }

  claim if (old self).pumps[at].service is some(earlier) {
    @pumps[at].service?.made_by == earlier.made_by
      and @pumps[at].service?.made_at == earlier.made_at
  }

  claim if terms is some(given) and not (old self).pumps[at].is_released() {
    @pumps[at].service?.terms == given
  }

  if @pumps[at].service is none {
    @pumps[at].service = ServiceRequest { made_by, made_at: now }
  }

  if edit @pumps[at].service is some(request) and request.released_at is none {
    request.terms = terms else request.terms
  }

  @settle(now)
}
