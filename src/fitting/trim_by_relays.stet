// Where stores have no room to spare, a remedy for one puts the next over. A relay is a series of
// remedies that passes the excess on until it reaches a store with room. Each is for a different
// style, so none changes what another does.
part of trimming

// The remedies that have been worked out, by store and whether it sends too much.
type Known = Map<(Int, Bool), List<Remedy>>

// Where there's no relay, these are the stores that the excess could be passed to without growing.
type Outcome = found(List<Remedy>) | hemmed_in(Set<Int>)

// Where a relay has got to: the store that's left to deal with the excess, and how much the chain's
// has grown.
data Stage { store: Int, added_excess: Int }

// A relay that has been followed, and the key of the remedies that could go on from it.
data Lead { relay: List<Remedy>, key: (Int, Bool) }

// One more remedy for a lead. Both are given by position, and the rest are for the whole relay.
data Step { lead: Int, remedy: Int, stage: Stage, length: Int, loss: Money }

fn is_closer(a: Step, b: Step) -> Bool {
  (a.stage.added_excess, a.length, a.loss) < (b.stage.added_excess, b.length, b.loss)
}

// Returns how many remedies may be looked at in all, which takes about as long as a whole search.
fn relay_effort(style_count: Int, store_count: Int) -> Int {
  50_000 + 5 * style_count * store_count * store_count
}

// Many remedies pass the same excess to the same store, so only the cheapest few of each kind are
// followed.
const remedies_per_kind = 3

fn Trimmer.shortlist(self, sketch: Sketch, ledger: Ledger, store: Int) -> List<Remedy> {
  by_style = parallel.filled_by(sketch.drafts.size, style => {
    @remedies(sketch, ledger, store, style).map(remedy => (ledger.impact(remedy.flows), remedy))
  })

  var kinds = Map<(Int, Int?), List<Remedy>>()
  for remedies in take by_style {
    for (impact, remedy) in take remedies { kinds.get_or_insert(impact, []).push(remedy) }
  }

  kinds.values()
    .flat_map(kind => copy kind.sorted_by(remedy => remedy.loss).first_items(remedies_per_kind))
}

// Past one lead for each store and this many more, the excess has usually grown too much to be
// placed.
const spare_leads = 20

// Looks for a relay from `start` that lowers the chain's excess.
fn Trimmer.find_relay(
  self,
  sketch: Sketch,
  start: Int,
  edit known: Known,
  edit effort: Int,
) -> Outcome {
  var ledger = copy sketch.network.ledger
  var leads = List<Lead>(), queue = Heap<Step>(), seen = Set<Stage>()
  var relay = List<Remedy>(), stage = Stage { store: start, added_excess: 0 }
  while stage.added_excess >= 0 {
    seen.add(stage)
    if effort <= 0 or leads.size > @outlets.size + spare_leads { break }
    flows = relay.flat_map(remedy => remedy.flows)
    ledger.add(flows)
    key = (stage.store, ledger.sends_too_much(stage.store))

    // Making a shortlist means a look at every store in every style.
    if not known.has(key) { effort -= sketch.drafts.size * @outlets.size / 4 }
    next = known.get_or_insert_by(key, () => @shortlist(sketch, ledger, stage.store))

    loss = relay.sum(remedy => remedy.loss)
    effort -= next.size
    for at, remedy in next {
      (added, worst) = ledger.impact(remedy.flows)
      reached = Stage { store: worst else stage.store, added_excess: stage.added_excess + added }
      if seen.has(reached) or relay.any(earlier => earlier.style == remedy.style) { continue }
      queue.push(
        Step {
          lead: leads.size,
          remedy: at,
          stage: reached,
          length: relay.size + 1,
          loss: loss + remedy.loss,
        },
        is_closer,
      )
    }

    ledger.remove(flows)
    leads.push(Lead { relay, key })
    (relay, stage) = @next_lead(sketch, known, leads, seen, edit queue) else break
  }

  if stage.added_excess < 0 { return :found(relay) }
  :hemmed_in(Set.of(seen.filter(each => each.added_excess == 0).map(each => each.store)))
}

// Takes the best step that leads somewhere new, and returns the relay that it ends.
fn Trimmer.next_lead(
  self,
  sketch: Sketch,
  known: Known,
  leads: [Lead],
  seen: Set<Stage>,
  edit queue: Heap<Step>,
) -> (List<Remedy>, Stage)? {
  loop {
    step = try queue.pop(is_closer)
    if seen.has(step.stage) { continue }
    lead = leads[step.lead]
    remedy = known[lead.key][step.remedy]
    if @can_apply(sketch, remedy) { return (lead.relay + [remedy], step.stage) }
  }
}
