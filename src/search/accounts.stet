// Follows how much each parcel has to spare while drafts are revised, which is far quicker than
// booking a plan to find out.
import parallel
import ../chain { Lane, Money, Price }
import ./draft { Credit }
import ./network { Network }
import ./sketch { Sketch }

// A parcel is worth sending while its `surplus` is above 0.
data Account { per_garment: Price, surplus: Money, garments: Int = 0 }

fn Account.enter(edit self, credit: Credit) {
  @garments += credit.garments
  @surplus += credit.gain - @per_garment * credit.garments
}

fn Account.is_losing(self) -> Bool { @garments > 0 and @surplus <= 0 }

// There's an account for each open lane.
pub type Accounts { by_lane: Map<Lane, Account> }

pub fn Accounts.new(sketch: Sketch) -> Accounts { Accounts.along(sketch, sketch.network) }

// Has an account for each of this network's open lanes, which have to include the sketch's.
pub fn Accounts.along(sketch: Sketch, network: Network) -> Accounts {
  Sketch { forecasts, drafts, .. } = sketch
  var accounts = Accounts { by_lane: Map() }
  for to, routes in network.inbound {
    for route in routes {
      if not route.is_open { continue }
      accounts.by_lane[Lane { from: route.from, to }] = Account {
        per_garment: route.rate.per_garment,
        surplus: -route.fixed_cost(),
      }
    }
  }

  for credits in parallel.filled_by(drafts.size, style => drafts[style].credits(forecasts[style])) {
    accounts.enter(credits)
  }

  accounts
}

pub fn Accounts.enter(edit self, credits: [Credit]) {
  for credit in credits { @by_lane[credit.lane].enter(credit) }
}

// Returns whether every parcel that these credits are for would be worth sending after them.
pub fn Accounts.can_bear(self, credits: [Credit]) -> Bool {
  credits.group_by(credit => credit.lane).all((lane, entries) => {
    var account = @by_lane[lane]
    for credit in entries { account.enter(credit) }
    not account.is_losing()
  })
}

pub fn Accounts.garments(self, lane: Lane) -> Int { @by_lane[lane].garments }

pub fn Accounts.lanes_in_use(self) -> Set<Lane> {
  Set.of(@by_lane.filter((_, account) => account.garments > 0).keys())
}

// Returns the worst lane to each store that's sent a parcel which isn't worth sending.
pub fn Accounts.worst_losers(self) -> List<Lane> {
  losers = @by_lane.filter((_, account) => account.is_losing()).keys()
  losers
    .group_by(lane => lane.to)
    .filter_map((_, rivals) => rivals.min_by(lane => @by_lane[lane].surplus))
}

pub fn Accounts.loser_count(self) -> Int { @by_lane.count((_, account) => account.is_losing()) }

// Returns the lanes that are in use, starting with the one that has least to spare.
pub fn Accounts.weakest_first(self) -> List<Lane> {
  @lanes_in_use().keys().sorted_by(lane => @by_lane[lane].surplus)
}
