// Chooses a combination of pumps. A bank is small enough to try them all.
import ./units { Amount, Flow }

part proofs/choice

pub const max_pumps = 16

// What a combination would cost if all of its flow were surplus, in the units of `Candidate.cost`.
const surplus_cost = 200

// The combination with the least `reluctance` in all is chosen, whatever its cost.
pub data Candidate { flow: Flow, cost: Int, reluctance: Int = 0 }

// A combination. Bit i of `members` is set if it has candidate i.
data Combination {
  members: Int = 0,
  flow: Amount = 0,
  smallest: Flow? = none,
  cost: Int = 0,
  reluctance: Int = 0,
}

fn Combination.plus(self, index: Size, candidate: Candidate) -> Combination {
  require index < max_pumps

  Combination {
    members: @members | (1 << index),
    flow: @flow + candidate.flow,
    smallest: min(@smallest else candidate.flow, candidate.flow),
    cost: @cost + candidate.cost,
    reluctance: @reluctance + candidate.reluctance,
  }
}

// Lower is better. Returns none unless it meets the demand, and needs each of its pumps to do so.
fn Combination.rank(self, demand: Amount) -> (Int, Int, Amount)? {
  if @flow < demand or @flow - (try @smallest) >= demand { return none }
  surplus = @flow - demand
  (@reluctance, @cost + surplus_cost * surplus.units / @flow.units, surplus)
}

pub spec fn picked_flow(candidates: [Candidate], picks: [Bool]) -> Int {
  range_list(0, candidates.size)
    .sum(at => if picks.get(at) == true { candidates[at].flow.units } else { 0 })
}

// Returns which candidates should run. If they can't meet the demand, that's all of them, since
// even one that gave no flow last time may give some now.
pub fn choose(candidates: [Candidate], demand: Amount) -> List<Bool> {
  require candidates.size <= max_pumps
  claim result.size == candidates.size
  claim if candidates.sum(each => each.flow) >= demand {
    picked_flow(candidates, result) >= demand.units
  } else {
    every is_picked in result { is_picked }
  }

  if demand <= 0 { return List.filled(candidates.size, false) }
  if candidates.sum(each => each.flow) < demand { return List.filled(candidates.size, true) }

  // Only those that fall short are extended, since one more pump in any other would be needless.
  var short: List<Combination> = [Combination {}]
  var best: ((Int, Int, Amount), Int)? = none
  spec lean = lean_picks(candidates, demand)
  for index, candidate in candidates {
    invariant is_sound(short, best, candidates, index, demand)
    invariant best is not none or is_on_track(short, 0, lean, candidates, index, demand)

    spec earlier = short
    proof flow_before_grows(candidates, lean, index)
    for at in 0..short.size {
      // Each combination's flow is that of its members, and the best one's is enough.
      invariant earlier.is_prefix_of(short) and is_sound(short, best, candidates, index + 1, demand)
      invariant best is not none
        or is_on_track(short, 0, lean, candidates, index + 1, demand)
        or (lean[index] and is_on_track(earlier, at, lean, candidates, index, demand))

      proof one_more_member(candidates, short[at].members, index)
      larger = short[at].plus(index, candidate)
      if larger.flow < demand { short.push(larger) }
      rank = larger.rank(demand) else continue
      if best is some((best_rank, _)) and best_rank <= rank { continue }
      best = (rank, larger.members)
    }
  }

  // So the panic never happens.
  prove best is not none
  (_, members) = best else return panic("together they meet the demand")
  List.filled_by(candidates.size, index => (members & (1 << index)) != 0)
}
