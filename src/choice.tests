fn sized(flows: [Flow]) -> List<Candidate> { flows.map(flow => Candidate { flow, cost: 0 }) }

test "the closest fit is chosen, even if it takes more pumps" {
  expect choose(sized([1000, 300, 200]), 500) == [false, true, true]
  expect choose(sized([1000, 300, 200]), 500.01) == [true, false, false]
}

test "nothing runs for no demand, and all run for too much" {
  expect choose(sized([100, 200]), 0) == [false, false]
  expect choose(sized([100, 0, 200]), 301) == [true, true, true]
  expect choose([], 5).is_empty()
}

test "a tie goes to the first" { expect choose(sized([100, 100]), 100) == [true, false] }

test "a last resort runs only when it's needed, however cheap it is" {
  candidates = [
    Candidate { flow: 100, cost: -9000, reluctance: 1 },
    Candidate { flow: 100, cost: 0 },
  ]

  expect choose(candidates, 100) == [false, true] and choose(candidates, 101) == [true, true]
}

type Small = Int where 0 <= it <= 9
type Reluctance = Int where 0 <= it <= 2

// Returns none for a combination that falls short or has a needless pump.
fn plain_rank(members: [Candidate], demand: Int) -> (Int, Int)? {
  total = members.sum(member => member.flow.units)
  if total < demand or members.any(member => total - member.flow.units >= demand) { return none }
  cost = members.sum(member => member.cost) + 200 * (total - demand) / total
  (members.sum(member => member.reluctance), cost)
}

test "no combination beats the one that's chosen" (
  pumps: [(Small, i8, Reluctance); 6],
  a: Small,
  b: Small,
) {
  candidates = pumps.map(((flow, cost, reluctance)) => {
    Candidate { flow: Amount.units(flow), cost, reluctance }
  })

  demand = 1 + a + 3 * b
  picks = choose(candidates, Amount.units(demand))
  var chosen = List<Candidate>()
  for at, candidate in candidates {
    if picks[at] { chosen.push(candidate) }
  }

  for bits in 0..64 {
    var other = List<Candidate>()
    for at, candidate in candidates {
      if ((bits >> at) & 1) == 1 { other.push(candidate) }
    }

    rank = plain_rank(other, demand) else continue
    expect plain_rank(chosen, demand) is some(best) and best <= rank
  }
}
