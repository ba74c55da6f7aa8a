// The flow that a bank gives, and its shortfall.
part of bank

pub data Supply { flow: Amount, shortfall: Amount }

fn supply(flow: Amount, demand: Flow) -> Supply {
  Supply { flow, shortfall: max(demand - flow, 0) }
}

pub spec fn Supply.is_exact(self, demand: Flow) -> Bool {
  if @flow < demand { @flow + @shortfall == demand } else { @shortfall == 0 }
}

// What the bank gives if every pump follows its role.
pub fn Bank.planned(self, now: Moment) -> Supply {
  claim result.is_exact(@demand.at(now))
  claim result.flow
    == @pumps.sum(pump => if @role(pump, now) is :running { pump.expected_flow() } else { 0 })

  claim if @duty_does_its_best(now) and result.shortfall > 0 {
    every pump in @pumps { @role(pump, now) is :running or not pump.could_help(now) }
  }

  running = @pumps.filter(pump => @role(pump, now) is :running)
  supply(running.sum(pump => pump.expected_flow()), @demand.at(now))
}

// What the bank gives according to its controllers.
pub fn Bank.measured(self, now: Moment) -> Supply {
  claim result.is_exact(@demand.at(now))
  claim result.flow == @pumps.sum(pump => {
    if pump.report is some(report) and report.running and (now - pump.reported_at).abs() < 5m {
      report.flow
    } else {
      0
    }
  })

  in_contact = @pumps.filter(pump => not pump.is_silent(now))
  supply(in_contact.sum(pump => pump.reported_flow()), @demand.at(now))
}
