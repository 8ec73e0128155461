// The exact numbers of garments by which an agreed parcel could shrink or grow again, without
// spoiling a run.
import ../chain { Lane, Money, Price }
import ../forecast { Forecast }
import ../parcels { Line }
import ./cuts { is_relied_on }
import ./remainder { Remainder, Versions }

// Lines to hold back and to restore. Bit n of `flips` is set if the menu's line n is among them.
// `profit` is about what the parcel would then make.
data Choice { flips: u64, profit: Money }

// A line that could be held back, with a `sign` of 1, or restored, with -1.
data Flip { line: Line, sign: Int }

// `choices` is by how many more garments are held back, which may be negative.
pub type Menu {
  pub readonly lane: Lane,
  agreed: Int,
  going: Int,
  flips: List<Flip>,
  choices: Map<Int, Choice>,
}

// A parcel of many lines can make up nearly any number with a few of them.
const max_flips = 64
const max_choices = 1000

// `arriving` has the lines that still go to the parcel's store, by style.
fn flips_for(
  forecasts: [Forecast],
  parcel: Versions,
  arriving: Map<Int, List<Line>>,
) -> List<Flip> {
  parcel.agreed.lines.filter_map(line => {
    (style, others) = (forecasts[line.style].style, arriving.get(line.style) else [])
    if others.first_where(each => each.pack == line.pack) is some(going) {
      if is_relied_on(style, going, others) { none } else { Flip { line: going, sign: 1 } }
    } else if cuts.make_a_range(style, others + [line]) {
      Flip { line, sign: -1 }
    } else {
      none
    }
  })
}

fn Menu.new(parcel: Versions, take flips: List<Flip>, min_profit: Price) -> Menu {
  flips.sort_by(flip => (flip.sign, flip.line.pack.garments()))
  flips.truncate(max_flips)
  var choices = Map.of_pairs([(0, Choice { flips: 0, profit: parcel.left.profit() })])
  for at, flip in flips {
    garments = flip.line.pack.garments()
    worth = flip.line.gain - parcel.left.rate.per_garment * garments
    for held, choice in copy choices {
      longer = Choice {
        flips: choice.flips | (u64(1) << at),
        profit: choice.profit - worth * flip.sign,
      }

      is_better = if choices.get(held + flip.sign * garments) is some(rival) {
        longer.profit > rival.profit
      } else {
        choices.size < max_choices
      }

      if is_better { choices[held + flip.sign * garments] = longer }
    }
  }

  going = parcel.left.garments()
  choices.retain(
    (held, choice) => held == going or (choice.profit > 0 and choice.profit >= min_profit)
  )
  Menu { lane: parcel.left.lane, agreed: parcel.agreed.garments(), going, flips, choices }
}

// Returns a menu for each agreed parcel to the store that isn't struck. No choice on them changes a
// `pinned` line, which is given by its lane and style.
pub fn for_store(
  forecasts: [Forecast],
  left: Remainder,
  store: Int,
  struck: Set<Lane>,
  pinned: Set<(Lane, Int)>,
) -> List<Menu> {
  arriving = left.parcels_to(store).flat_map(parcel => parcel.lines).group_by(line => line.style)
  left.inbound[store].filter(parcel => not struck.has(parcel.left.lane)).map(parcel => {
    flips = flips_for(forecasts, parcel, arriving)
      .filter(flip => not pinned.has((parcel.left.lane, flip.line.style)))
    Menu(parcel, flips, left.min_profit)
  })
}

// Returns how many garments are held back now.
pub fn Menu.held(self) -> Int { @agreed - @going }

// Returns the numbers of garments that could be held back.
pub fn Menu.amounts(self) -> List<Int> { @choices.keys() }

// This counts as Disturbance does.
fn Menu.parcels_changed(self, going: Int) -> Int {
  if going == 0 { 2 } else if going < @agreed { 1 } else { 0 }
}

// Returns how many more parcels would have changed, if this many more garments can be held back.
pub fn Menu.cost(self, held: Int) -> Int? {
  if not @choices.has(held) { return none }
  @parcels_changed(@going - held) - @parcels_changed(@going)
}

// Holds back this many more garments, which has to be one of the amounts.
pub fn Menu.choose(self, forecasts: [Forecast], edit left: Remainder, held: Int) {
  chosen = List
    .filled_by(@flips.size, at => at)
    .filter(at => (@choices[held].flips >> at) & 1 == 1)
    .map(at => @flips[at])
  [held_back, restored] = [1, -1].map(
    sign => chosen.filter(flip => flip.sign == sign).map(flip => flip.line)
  ) else panic("there are two signs")
  if not restored.is_empty() { left.restore(forecasts, restored) }
  if not held_back.is_empty() { left.hold(forecasts, @lane, held_back) }
}
