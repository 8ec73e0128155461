// Where stores have no room to spare, a remedy for one puts the next over. A relay is a series of
// remedies that passes the excess on until it reaches a store with room. Each is for a different
// style, so none changes what another does.
part of trimming

// The remedies that have been worked out, by store and whether it sends too much.
type Known = Map<(Int, Bool), List<Remedy>>

// Where there's no relay, these are the stores that the excess could be passed to without growing.
type Outcome = found(List<Remedy>) | hemmed_in(Set<Int>)

// Where a relay has got to: the store that's left to deal with the excess, and how much the chain's
// has grown.
data Stage { store: Int, added_excess: Int }

// A relay that has been followed, and the key of the remedies that could go on from it.
data Lead { relay: List<Remedy>, key: (Int, Bool) }

// One more remedy for a lead. Both are given by position, and `loss` is for the whole relay.
data Step { lead: Int, remedy: Int, stage: Stage, loss: Money }

fn is_closer(a: Step, b: Step) -> Bool {
  (a.stage.added_excess, a.loss) < (b.stage.added_excess, b.loss)
}

// Returns how many remedies may be looked at in all, which takes about as long as a whole search.
fn relay_effort(style_count: Int, store_count: Int) -> Int {
  200_000 + 5 * style_count * store_count * store_count
}

// Looks for a relay from `start` that lowers the chain's excess.
fn Trimmer.find_relay(
  self,
  drafts: [Draft],
  take ledger: Ledger,
  start: Int,
  edit known: Known,
  edit effort: Int,
) -> Outcome {
  var leads = List<Lead>(), queue = Heap<Step>(), seen = Set<Stage>()
  var relay = List<Remedy>(), stage = Stage { store: start, added_excess: 0 }
  while stage.added_excess >= 0 {
    seen.add(stage)

    // Past the first few stages at each store, the excess has grown too much to be placed.
    if effort <= 0 or leads.size > 2 * @outlets.size + 10 { break }
    flows = relay.flat_map(remedy => remedy.flows)
    ledger.add(flows)
    key = (stage.store, ledger.sends_too_much(stage.store))
    next = known.get_or_insert_by(key, () => {
      parallel
        .filled_by(drafts.size, style => @remedies(drafts[style], ledger, stage.store, style))
        .flat_map(each => each)
    })

    // A gain counts as nothing, or a relay would wander in search of more.
    loss = relay.sum(remedy => max(remedy.loss, 0.01))
    effort -= next.size + drafts.size
    for at, remedy in next {
      (added, worst) = ledger.impact(remedy.flows)
      reached = Stage { store: worst else stage.store, added_excess: stage.added_excess + added }
      if seen.has(reached) or relay.any(earlier => earlier.style == remedy.style) { continue }
      queue.push(
        Step { lead: leads.size, remedy: at, stage: reached, loss: loss + remedy.loss },
        is_closer,
      )
    }

    ledger.remove(flows)
    leads.push(Lead { relay, key })
    (relay, stage) = @next_lead(drafts, known, leads, seen, edit queue) else break
  }

  if stage.added_excess < 0 { return :found(relay) }
  :hemmed_in(Set.of(seen.filter(each => each.added_excess == 0).map(each => each.store)))
}

// Takes the best step that leads somewhere new, and returns the relay that it ends.
fn Trimmer.next_lead(
  self,
  drafts: [Draft],
  known: Known,
  leads: [Lead],
  seen: Set<Stage>,
  edit queue: Heap<Step>,
) -> (List<Remedy>, Stage)? {
  loop {
    step = try queue.pop(is_closer)
    if seen.has(step.stage) { continue }
    lead = leads[step.lead]
    remedy = known[lead.key][step.remedy]
    if @can_apply(drafts, remedy) { return (lead.relay + [remedy], step.stage) }
  }
}
