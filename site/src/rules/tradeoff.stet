// How waste and trips would trade against each other if a trip were priced differently.
import ./costs { Dollars, Rate }
import ./forecast { Outcome, outcome_of }
import ./plan { plan }
import ./study { Study }

pub data Balance { key trip: Rate, waste: Dollars, trips: Int, percent_sufficient: Int }

pub fn balance_of(outcome: Outcome, trip: Rate) -> Balance {
  Balance {
    trip,
    waste: outcome.cost().waste,
    trips: outcome.flow().trips,
    percent_sufficient: outcome.percent_sufficient(),
  }
}

const trip_prices: List<Rate> = [0.25, 0.50, 0.75, 1, 1.50, 2, 3, 4, 5, 7, 10]

// Overrides stay in force. Where several prices give the same pack, only the lowest is kept.
pub fn tradeoff(take study: Study) -> List<Balance> {
  var balances = List<Balance>()
  for trip in trip_prices {
    study.rates.trip = trip
    balance = balance_of(outcome_of(study, plan(study)), trip)
    is_repeat =
      balances.last() is some(last) and last.waste == balance.waste and last.trips == balance.trips
    if not is_repeat { balances.push(balance) }
  }

  balances
}
