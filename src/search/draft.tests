import random
import ../allocation { Allocation }
import ../forecast
import ../helpers { chain_of, month, random_chain }

fn first_forecast(lines: [Str]) -> Forecast { forecast.for_chain(chain_of(lines), month)[0] }

fn sources(stores: [Int], handling: Money = 0) -> List<Source> {
  stores.map(store => Source { store, handling })
}

test "a move's profit is the change in worth, less handling" {
  tee = first_forecast(["Leeds Tee 1,1,0 1,1,0", "York Tee 0,0,1 0,0,1"])
  var draft = Draft(tee, 2)
  move = draft.best_move(tee, 0, sources([1], handling: 1)) else panic("that completes the run")
  expect move.profit == 12.95

  draft.apply(tee, move)
  expect draft.packs() == [Pack { lane: Lane { from: 1, to: 0 }, counts: [0, 0, 1] }]
  expect not draft.can_give(0) and not draft.can_receive(1)
}

test "there's no move that leaves the run broken, or that loses money" {
  tee = first_forecast(["Leeds Tee 1,0,0 9,0,0", "York Tee 0,1,0 0,1,0", "Hull Tee 0,0,1 0,0,1"])
  draft = Draft(tee, 3)
  expect draft.best_move(tee, 0, sources([1])) is none
  expect draft.best_move(tee, 0, sources([1, 2])) is not none
  expect draft.best_move(tee, 0, sources([1, 2], handling: 20)) is none
}

test "a giver that doesn't help is left out" {
  tee = first_forecast(["Leeds Tee 1,1,0 1,1,0", "York Tee 0,0,1 0,0,1", "Hull Tee 1,0,0 1,0,0"])
  expect Draft(tee, 3).best_move(tee, 0, sources([1, 2]))?.givers == sources([1])
}

test "a presentable range isn't given up, and a store that never had the style isn't sent it" {
  draft = Draft(
    first_forecast(["Leeds Tee 1,1,1 0,0,0", "York Tee 0,0,0 0,0,0", "Hull Tee 0,0,0 1,0,0"]),
    3,
  )
  expect not draft.can_give(0)
  expect not draft.can_receive(1)
  expect draft.can_receive(2)
}

fn Draft.revised(self, forecast: Forecast, revision: Revision) -> Draft {
  var draft = copy self
  draft.revise(forecast, @effect_of(forecast, revision) else panic("it can be made"))
  draft
}

test "when a run loses one of its two packs, the other stays at home too" {
  tee = first_forecast(["Leeds Tee 1,0,0 9,0,0", "York Tee 0,1,0 0,1,0", "Hull Tee 0,0,1 0,0,1"])
  var draft = Draft(tee, 3)
  draft.apply(tee, draft.trial(tee, 0, sources([1, 2])))
  revision: Revision = each(:withdraw(1), :drop(Lane { from: 2, to: 0 }))
  expect draft.revised(tee, revision) == Draft(tee, 3)
}

test "when part of a split is dropped, it goes with the rest" {
  tee = first_forecast(["Leeds Tee 8,0,0 0,0,0", "York Tee 0,4,4 0,2,2", "Hull Tee 0,4,4 0,2,2"])
  var draft = Draft(tee, 3)
  for keeper in [1, 2] { draft.apply(tee, draft.trial(tee, keeper, sources([0]))) }
  expect draft.packs().size == 2
  expect draft.revised(tee, :drop(Lane { from: 0, to: 1 })).packs()
    == [Pack { lane: Lane { from: 0, to: 2 }, counts: [8, 0, 0] }]
}

fn Draft.garments_on(self, lane: Lane) -> Int {
  @packs().filter(pack => pack.lane == lane).sum(pack => pack.garments())
}

test "any mix of moves and revisions keeps the rules, and does what it foresaw" (seed: Int) {
  chain = random_chain(seed, max_styles: 1)
  (style, stores) = (forecast.for_chain(chain, month)[0], chain.stores.size)
  var draft = Draft(style, stores), rng = random.new(seed)
  for _ in 0..200 {
    (from, to, other) = (rng.below(stores), rng.below(stores), rng.below(stores))
    lane = Lane { from, to }
    before = copy draft
    var flows = List<Flow>(), profit: Money = 0
    if rng.chance(0.6) {
      givers = sources(Set.of([from, other]).keys().filter(store => store != to), Money.units(to))
      move = draft.best_move(style, to, givers) else continue
      (flows, profit) = (draft.flows(move), move.profit)
      draft.apply(style, move)
    } else {
      revisions: List<Revision> = [
        :withdraw(from),
        :drop(lane),
        :redirect(lane, other, Money.units(other)),
        :divert(lane, rng.below(style.style.items.size), other, Money.units(other)),
        :send(Source { store: from, handling: Money.units(to) }, to),
        :split(lane, rng.between(1, 4), other, Money.units(other)),
        :join(
          Source { store: from, handling: Money.units(to) },
          Source { store: other, handling: Money.units(to) },
          to,
        ),
      ]
      effect = draft.effect_of(style, revisions[rng.below(revisions.size)]) else continue
      (flows, profit) = (effect.flows, effect.profit)
      draft.revise(style, effect)
    }

    allocation = Allocation(style.style, stores, draft.packs())
    expect draft.packs().all(pack => allocation.free_at(pack.lane.from).sum() == 0)
    expect draft.net_worth() == before.net_worth() + profit
    for each in (before.packs() + draft.packs()).map(pack => pack.lane) {
      expect draft.garments_on(each) - before.garments_on(each)
        == flows.filter(flow => flow.lane == each).sum(flow => flow.garments)
    }
  }
}
