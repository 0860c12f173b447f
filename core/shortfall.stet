// Why some routes can't carry all the mass, and where another would help.

import ./bounds { always_leaves, least_unsent }
import ./delivery { Delivery }
import ./routes { Route, are_routes }

// A fullest delivery moves as many units as the masses, routes and limits allow.
pub data Shortfall {
  // How many units a fullest delivery leaves behind.
  units: Int,
  // Every source that some fullest delivery leaves with mass in hand, in rising order.
  sources: List<Int>,
  // Every target that some fullest delivery leaves short, in rising order.
  targets: List<Int>,
}

pub Shortfall is Shown {
  fn text(self) -> Text {
    units = @units.with_noun("unit", "units")
    sources = @sources.size.with_noun("source", "sources")
    targets = @targets.size.with_noun("target", "targets")
    "the routes can't carry {units} from {sources} to {targets}"
  }
}

pub spec fn Shortfall.is_true_of<Amount: Plain>(
  self,
  supply: [Int],
  demand: [Int],
  routes: [Route<Amount>],
) -> Bool {
  @units > 0 and always_leaves(@units, supply, demand, routes)
}

// The totals have to be equal. Returns none if the routes can carry everything.
pub fn find_shortfall(supply: [Int], demand: [Int], routes: [Route<Int>]) -> Shortfall? {
  proved require are_routes(routes, supply.size, demand.size)
  claim if result is some(shortfall) { shortfall.is_true_of(supply, demand, routes) }

  delivery = Delivery.fullest(supply, demand, routes, routes.map(_ => 0))
  units = delivery.left_behind()
  if units <= 0 { return none }

  is_stuck = delivery.could_have_surplus()
  if least_unsent(supply, demand, routes, is_stuck[..supply.size], is_stuck[supply.size..])
      != units {
    panic("the delivery wasn't a fullest one")
  }

  Shortfall {
    units,
    sources: flagged(is_stuck[..supply.size]),
    targets: flagged(delivery.could_be_short()[supply.size..]),
  }
}

fn flagged(flags: [Bool]) -> List<Int> {
  List.filled_by(flags.size, at => Int(at)).filter(at => flags[at])
}
