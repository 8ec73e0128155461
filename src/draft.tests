import ./forecast
import ./helpers { chain_of, month }

fn first_forecast(lines: [Str]) -> Forecast { forecast.for_chain(chain_of(lines), month)[0] }

fn sources(stores: [Int], handling: Money = 0) -> List<Source> {
  stores.map(store => Source { store, handling })
}

test "a move's profit is the change in worth, less handling" {
  tee = first_forecast(["Leeds Tee 1,1,0 1,1,0", "York Tee 0,0,1 0,0,1"])
  var draft = Draft(tee, 2)
  move = draft.best_move(tee, 0, sources([1], handling: 1)) else panic("that completes the run")
  expect move.profit == 12.95

  draft.apply(tee, move)
  expect draft.packs() == [Pack { lane: Lane { from: 1, to: 0 }, counts: [0, 0, 1] }]
  expect not draft.can_give(0) and not draft.can_receive(1)
}

test "there's no move that leaves the run broken, or that loses money" {
  tee = first_forecast(["Leeds Tee 1,0,0 9,0,0", "York Tee 0,1,0 0,1,0", "Hull Tee 0,0,1 0,0,1"])
  draft = Draft(tee, 3)
  expect draft.best_move(tee, 0, sources([1])) is none
  expect draft.best_move(tee, 0, sources([1, 2])) is not none
  expect draft.best_move(tee, 0, sources([1, 2], handling: 20)) is none
}

test "a giver that doesn't help is left out" {
  tee = first_forecast(["Leeds Tee 1,1,0 1,1,0", "York Tee 0,0,1 0,0,1", "Hull Tee 1,0,0 1,0,0"])
  expect Draft(tee, 3).best_move(tee, 0, sources([1, 2]))?.givers == sources([1])
}

test "a presentable range isn't given up, and a store that never had the style isn't sent it" {
  draft = Draft(
    first_forecast(["Leeds Tee 1,1,1 0,0,0", "York Tee 0,0,0 0,0,0", "Hull Tee 0,0,0 1,0,0"]),
    3,
  )
  expect not draft.can_give(0)
  expect not draft.can_receive(1)
  expect draft.can_receive(2)
}
