// Why `choose` always finds a combination, and why that meets the demand. Flows here are in
// hundredths.
part of choice

spec fn has_member(members: Int, at: Int) -> Bool {
  0 <= at < max_pumps and (members & (1 << at)) != 0
}

spec fn member_flow(candidates: [Candidate], members: Int) -> Int {
  range_list(0, candidates.size)
    .sum(at => if has_member(members, at) { candidates[at].flow.units } else { 0 })
}

// Whether its members are among the first `count` candidates, and its flow is theirs.
spec fn Combination.is_among(self, candidates: [Candidate], count: Size) -> Bool {
  0 <= @members < (1 << max_pumps)
    and every at in count..max_pumps { not has_member(@members, at) }
    and @flow.units == member_flow(candidates, @members)
}

spec fn is_sound(
  short: [Combination],
  best: ((Int, Int, Amount), Int)?,
  candidates: [Candidate],
  count: Size,
  demand: Amount,
) -> Bool {
  if best is some((_, members)) and member_flow(candidates, members) < demand.units { return false }
  every each in short { each.flow < demand and each.is_among(candidates, count) }
}

proof fn one_more_member(candidates: [Candidate], members: Int, index: Size) {
  require index < candidates.size <= max_pumps,
    0 <= members < (1 << max_pumps),
    not has_member(members, index)
  claim 0 <= (members | (1 << index)) < (1 << max_pumps)
  claim every at in 0..max_pumps {
    has_member(members | (1 << index), at) == (at == index or has_member(members, at))
  }

  claim member_flow(candidates, members | (1 << index))
    == member_flow(candidates, members) + candidates[index].flow.units

  larger = members | (1 << index)

  sum_differs_at(
    range_list(0, candidates.size),
    index,
    at => if has_member(larger, at) { candidates[at].flow.units } else { 0 },
    at => if has_member(members, at) { candidates[at].flow.units } else { 0 },
  )
}

// The search only ranks a combination that needs each of its pumps. There's always one, since
// needless pumps can be dropped one at a time, and the search reaches it or has found another.

spec fn is_lean(picks: [Bool], candidates: [Candidate], demand: Amount) -> Bool {
  surplus = picked_flow(candidates, picks) - demand.units
  picks.size == candidates.size
    and surplus >= 0
    and every at in 0..picks.size { not picks[at] or candidates[at].flow.units > surplus }
}

// Drops the needless ones among the first `count` candidates.
spec fn trimmed(candidates: [Candidate], demand: Amount, count: Int) -> [Bool] {
  require 0 <= count <= candidates.size, candidates.sum(each => each.flow) >= demand
  claim result.size == candidates.size and picked_flow(candidates, result) >= demand.units
  claim every at in 0..count {
    not result[at] or candidates[at].flow.units > picked_flow(candidates, result) - demand.units
  }

  if count == 0 { return candidates.map(_ => true) }
  at = count - 1
  picks = trimmed(candidates, demand, at)
  fewer = picks.with_item_at(at, false)
  proof sum_differs_at(
    range_list(0, candidates.size),
    at,
    i => if picks.get(i) == true { candidates[i].flow.units } else { 0 },
    i => if fewer.get(i) == true { candidates[i].flow.units } else { 0 },
  )
  if picked_flow(candidates, fewer) >= demand.units { fewer } else { picks }
}

spec fn lean_picks(candidates: [Candidate], demand: Amount) -> [Bool] {
  require candidates.sum(each => each.flow) >= demand
  claim is_lean(result, candidates, demand)

  trimmed(candidates, demand, candidates.size)
}

spec fn flow_before(candidates: [Candidate], picks: [Bool], count: Int) -> Int {
  range_list(0, min(count, candidates.size))
    .sum(at => if picks.get(at) == true { candidates[at].flow.units } else { 0 })
}

proof fn flow_before_grows(candidates: [Candidate], picks: [Bool], at: Size) {
  require at < candidates.size, picks.size == candidates.size
  claim flow_before(candidates, picks, at + 1)
    == flow_before(candidates, picks, at) + if picks[at] { candidates[at].flow.units } else { 0 }
  claim flow_before(candidates, picks, at + 1) <= picked_flow(candidates, picks)
}

// Whether it's as good as the part of `lean` that's among the first `count` candidates.
spec fn Combination.leads_to(
  self,
  lean: [Bool],
  candidates: [Candidate],
  count: Int,
  demand: Amount,
) -> Bool {
  surplus = picked_flow(candidates, lean) - demand.units
  @flow.units == flow_before(candidates, lean, count)
    and not (@smallest is some(flow) and flow.units <= surplus)
}

spec fn is_on_track(
  short: [Combination],
  from: Size,
  lean: [Bool],
  candidates: [Candidate],
  count: Int,
  demand: Amount,
) -> Bool {
  any at in from..short.size { short[at].leads_to(lean, candidates, count, demand) }
}
