// The reasoning behind the chain's claims. None of it runs.
part of chain

// A rank is a spec type so that it has no upper limit.
spec data Rank { value: Int }

type Ranks = SpecMap<StopId, Rank>

spec fn rank(ranks: Ranks, id: StopId) -> Int { max(ranks.get(id)?.value else 0, 0) }

// Makes room for a link, by raising its receiver and everyone downstream above its supplier.
spec fn raised(chain: Chain, ids: [StopId], link: Link) -> Ranks {
  claim every id: StopId {
    is_raised = ids.has(id) and chain.passes_through(id, link.to)
    rise = if is_raised { rank(chain.ranks, link.from) + 1 } else { 0 }
    rank(result, id) == rank(chain.ranks, id) + rise
  }

  id = ids.first() else return chain.ranks
  rest = raised(chain, ids[1..], link)
  if not chain.passes_through(id, link.to) { return rest }
  rest.with_entry(id, Rank { value: rank(chain.ranks, id) + rank(chain.ranks, link.from) + 1 })
}

proof fn ranks_fall_upstream(chain: Chain, id: StopId, via: StopId) {
  decreases rank(chain.ranks, id)
  claim if chain.passes_through(id, via) { rank(chain.ranks, via) <= rank(chain.ranks, id) }

  if chain.supplier(id) is some(from) { ranks_fall_upstream(chain, from, via) }
}
