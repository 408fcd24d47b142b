// Who hands to whom. A chain knows stops only by their ids, and can never hold a loop or give a
// stop two suppliers.
import json { Json }

part chain_proofs

pub type StopId = Int

pub data Link is Json { from: StopId, to: StopId }

pub type BadLink = forms_loop(Link) | second_supplier(Link)

// `suppliers` is keyed by the stop that receives, so there's no room for a second supplier.
pub type Chain { pub readonly suppliers: Map<StopId, StopId>, ranks: ProofOnly<Ranks> }
  // Every link leads to a higher rank, so no path comes back to where it began.
  claim every to, from in @suppliers { rank(@ranks, from) < rank(@ranks, to) }

pub Chain is Equal {
  fn equals(self, other: Chain) -> Bool { @suppliers == other.suppliers }
}

pub fn Chain.new() -> Chain { Chain { suppliers: Map(), ranks: proof_only(Ranks()) } }

pub fn Chain.supplier(self, id: StopId) -> StopId? { @suppliers.get(id) }

pub fn Chain.links(self) -> List<Link> { @suppliers.map((to, from) => Link { from, to }) }

// Whether the copies for `id` pass through the hands of `via`, which may be `id` itself.
pub fn Chain.passes_through(self, id: StopId, via: StopId) -> Bool {
  decreases rank(@ranks, id)
  claim terminates

  id == via or (@supplier(id) is some(from) and @passes_through(from, via))
}

// Nobody's copies come back to them, however many hands they go through.
pub proof fn has_no_loop(chain: Chain, id: StopId) {
  claim if chain.supplier(id) is some(from) { not chain.passes_through(from, id) }

  if chain.supplier(id) is some(from) { ranks_fall_upstream(chain, from, id) }
}

// No two stops each get their copies through the other.
pub proof fn runs_one_way(chain: Chain, a: StopId, b: StopId) {
  claim if chain.passes_through(a, b) and chain.passes_through(b, a) { a == b }

  ranks_fall_upstream(chain, b, a)
}

// Taking links away makes no new path.
pub proof fn cuts_add_no_path(before: Chain, after: Chain, id: StopId, via: StopId) {
  require every to: StopId {
    after.supplier(to) is none or after.supplier(to) == before.supplier(to)
  }

  decreases after.rank_of(id)
  claim if after.passes_through(id, via) { before.passes_through(id, via) }

  if after.supplier(id) is some(from) { cuts_add_no_path(before, after, from, via) }
}

// Gives a supplier to a stop that has none.
pub fn Chain.link(edit self, link: Link) {
  claim fails
    == ((old self).passes_through(link.from, link.to) or (old self).supplier(link.to) is not none)
  claim if fails { identical(self, old self) } else { @supplier(link.to) == link.from }
  claim every id: StopId { id == link.to or @supplier(id) == (old self).supplier(id) }

  // A link may be wrong in both ways. The loop is reported, since no move would mend that.
  if @passes_through(link.from, link.to) { fail BadLink.forms_loop(link) }
  if @suppliers.has(link.to) { fail BadLink.second_supplier(link) }
  @relink(link)
}

// Gives a stop a new supplier, in place of any that it had.
pub fn Chain.relink(edit self, link: Link) {
  claim fails == (old self).passes_through(link.from, link.to)
  claim if fails { identical(self, old self) } else { @supplier(link.to) == link.from }
  claim every id: StopId { id == link.to or @supplier(id) == (old self).supplier(id) }

  if @passes_through(link.from, link.to) { fail BadLink.forms_loop(link) }
  @ranks = proof_only(raised(self, @suppliers.keys() + [link.to], link))
  @suppliers[link.to] = link.from
}

// Takes away the link into a stop.
pub fn Chain.cut(edit self, to: StopId) {
  claim every id: StopId {
    @supplier(id) == if id == to { none } else { (old self).supplier(id) }
  }

  _ = @suppliers.swap_remove(to)
}

// Takes away every link into a stop and out of it.
pub fn Chain.detach(edit self, stop: StopId) {
  claim every id: StopId {
    was = (old self).supplier(id)
    @supplier(id) == if id == stop or was == stop { none } else { was }
  }

  @suppliers.retain((to, from) => to != stop and from != stop)
}

// It falls at each step upstream, so other proofs can use it for induction along a path.
pub spec fn Chain.rank_of(self, id: StopId) -> Int { rank(@ranks, id) }
