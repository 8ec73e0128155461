// The ways to mend a fault in what's left of a plan, by holding back some of one parcel's lines.
import ../chain { Lane, Style }
import ../forecast { Forecast }
import ../parcels { Line, Parcel }
import ./remainder { Remainder }

pub data Cut { lane: Lane, lines: List<Line> }

// A parcel that isn't worth sending stays at home, or sheds a line that loses money.
fn cuts_for_loser(parcel: Parcel) -> List<Cut> {
  losing = parcel.lines.filter(line => line.gain < parcel.rate.per_garment * line.pack.garments())
  [Cut { lane: parcel.lane, lines: parcel.lines }]
    + losing.map(line => Cut { lane: parcel.lane, lines: [line] })
}

// Returns whether these lines, which take the style to one store, leave it a presentable range.
pub fn make_a_range(style: Style, lines: [Line]) -> Bool {
  own = style.free_at(lines[0].pack.lane.to)
  style.is_presentable(
    List.filled_by(own.size, size => own[size] + lines.sum(each => Int(each.pack.counts[size])))
  )
}

// `arriving` has all the lines that take the style to this one's store.
pub fn is_relied_on(style: Style, line: Line, arriving: [Line]) -> Bool {
  others = arriving.filter(each => each.pack.lane != line.pack.lane)
  not others.is_empty() and not make_a_range(style, others)
}

// Takes the lines in order for as long as they fit in this many garments. If those fall short, it
// also offers ways to make up the rest, exactly if it can, since one too many has to be passed on.
fn selections(lines: [Line], garments: Int) -> List<List<Line>> {
  var taken = List<Line>(), passed_over = List<Line>(), short = garments
  for line in lines {
    if line.pack.garments() <= short {
      taken.push(line)
      short -= line.pack.garments()
    } else {
      passed_over.push(line)
    }
  }

  if short == 0 { return [taken] }
  smallest = passed_over.min_by(line => line.pack.garments()) else return [taken]
  by_garments = passed_over.group_by(line => line.pack.garments())
  for at, line in reverse taken {
    larger = by_garments.get(line.pack.garments() + short) else continue
    return [taken, taken[..at] + taken[at + 1..] + [larger[0]]]
  }

  [taken, taken + [smallest], [smallest]]
}

// What's held back takes up its sender's room, so a cut is for all of the store's excess, or for as
// much as the sender can keep. Lines that earn least go first, and those that others rely on last.
fn cuts_for_room(forecasts: [Forecast], left: Remainder, store: Int) -> List<Cut> {
  parcels = left.parcels_to(store)
  by_style = parcels.flat_map(parcel => parcel.lines).group_by(line => line.style)
  excess = left.ledger.excess(store)
  parcels.flat_map(parcel => {
    ranked = parcel.lines.sorted_by(line => F64(line.gain.units) / F64(line.pack.garments()))
    free = ranked.filter(
      line => not is_relied_on(forecasts[line.style].style, line, by_style[line.style])
    )
    all = free + ranked.filter(line => not free.has(line))
    var found = List<Cut>()
    for garments in [excess, min(excess, left.ledger.room_left(parcel.lane.from))] {
      for lines in selections(free, garments) + selections(all, garments) {
        if not lines.is_empty() { found.push_unique(Cut { lane: parcel.lane, lines }) }
      }
    }

    found
  })
}

// Returns the ways to go on with one store's faults. Its losers may be undercutting each other, so
// any of them could be the one to cut.
pub fn next_cuts(forecasts: [Forecast], left: Remainder) -> List<Cut> {
  if left.losers.keys().first() is some(loser) {
    return left.parcels_to(loser.to)
      .filter(parcel => left.losers.has(parcel.lane))
      .flat_map(parcel => cuts_for_loser(parcel))
  }

  fullest = left.ledger.stores_over().max_by(store => left.ledger.excess(store))
    else panic("a remainder that isn't sound has a fault")
  cuts_for_room(forecasts, left, fullest)
}
