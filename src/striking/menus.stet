// The exact numbers of garments by which an agreed parcel could shrink or grow again, without
// spoiling a run.
import ../chain { Lane, Money, Price }
import ../forecast { Forecast }
import ../parcels { Line, is_enough }
import ./cuts { is_relied_on }
import ./remainder { Remainder, Versions, parcels_changed }

// Lines to hold back and to restore. Bit n of `flips` is set if the menu's line n is among them.
// `profit` is about what the parcel would then make.
data Choice { flips: u64, profit: Money }

// What's done to some of an agreed parcel's garments.
pub type Action = restore | hold_back

// Returns how many more garments are held back, once this is done to these.
pub fn Action.held(self, garments: Int) -> Int {
  match self {
    :restore => -garments
    :hold_back => garments
  }
}

// A line, and what could be done to it.
data Flip { line: Line, action: Action }

// `choices` is by how many more garments are held back, which may be negative.
pub type Menu {
  pub readonly lane: Lane,
  agreed: Int,
  going: Int,
  flips: List<Flip>,
  choices: Map<Int, Choice>,
}

// A parcel of many lines can make up nearly any number with a few of them.
const max_flips = 64
const max_choices = 1000

// `arriving` has the lines that still go to the parcel's store, by style.
fn flips_for(
  forecasts: [Forecast],
  parcel: Versions,
  arriving: Map<Int, List<Line>>,
) -> List<Flip> {
  parcel.agreed.lines.filter_map(line => {
    (style, others) = (forecasts[line.style].style, arriving.get(line.style) else [])
    if others.first_where(each => each.pack == line.pack) is some(going) {
      if is_relied_on(style, going, others) {
        none
      } else {
        Flip { line: going, action: :hold_back }
      }
    } else if cuts.make_a_range(style, others + [line]) {
      Flip { line, action: :restore }
    } else {
      none
    }
  })
}

fn Menu.new(parcel: Versions, take flips: List<Flip>, min_profit: Price) -> Menu {
  flips.sort_by(flip => (Int(flip.action), flip.line.pack.garments()))
  flips.truncate(max_flips)
  var choices = Map.of_pairs([(0, Choice { flips: 0, profit: parcel.left.profit() })])
  for at, flip in flips {
    garments = flip.line.pack.garments()
    worth = flip.line.gain - parcel.left.rate.per_garment * garments
    (more, added) =
      (flip.action.held(garments), if flip.action is :restore { worth } else { -worth })
    for held, choice in copy choices {
      longer = Choice { flips: choice.flips | (u64(1) << at), profit: choice.profit + added }
      is_better = if choices.get(held + more) is some(rival) {
        longer.profit > rival.profit
      } else {
        choices.size < max_choices
      }

      if is_better { choices[held + more] = longer }
    }
  }

  going = parcel.left.garments()
  choices.retain((held, choice) => held == going or is_enough(choice.profit, min_profit))
  Menu { lane: parcel.left.lane, agreed: parcel.agreed.garments(), going, flips, choices }
}

// Returns a menu for each agreed parcel to the store that isn't struck. No choice on them changes a
// `pinned` line, which is given by its lane and style.
pub fn for_store(
  forecasts: [Forecast],
  left: Remainder,
  store: Int,
  pinned: Set<(Lane, Int)>,
) -> List<Menu> {
  arriving = left.parcels_to(store).flat_map(parcel => parcel.lines).group_by(line => line.style)
  left.inbound[store].filter(parcel => not parcel.is_struck).map(parcel => {
    flips = flips_for(forecasts, parcel, arriving)
      .filter(flip => not pinned.has((parcel.left.lane, flip.line.style)))
    Menu(parcel, flips, left.min_profit)
  })
}

// Returns how many garments are held back now.
pub fn Menu.held(self) -> Int { @agreed - @going }

// Returns the numbers of garments that could be held back.
pub fn Menu.amounts(self) -> List<Int> { @choices.keys() }

// Returns how many more parcels would have changed, if this many more garments can be held back.
pub fn Menu.cost(self, held: Int) -> Int? {
  if not @choices.has(held) { return none }
  parcels_changed(@agreed, @going - held) - parcels_changed(@agreed, @going)
}

// Holds back this many more garments, which has to be one of the amounts.
pub fn Menu.choose(self, forecasts: [Forecast], edit left: Remainder, held: Int) {
  chosen = List
    .filled_by(@flips.size, at => at)
    .filter(at => (@choices[held].flips >> at) & 1 == 1)
    .map(at => @flips[at])
  restored = chosen.filter(flip => flip.action is :restore).map(flip => flip.line)
  held_back = chosen.filter(flip => flip.action is :hold_back).map(flip => flip.line)
  if not restored.is_empty() { left.restore(forecasts, restored) }
  if not held_back.is_empty() { left.hold(forecasts, @lane, held_back) }
}
