// How a stop gets its copies in the chosen issue. The diagram, the printed list and a stop's
// details all go by this, so that they can't disagree.
import ../rules/chain { StopId }
import ../rules/counts { is_idle, load_of }
import ../rules/duties { Handover, handover_to }
import ../rules/plan { printer }
import ../state/book
import ../state/delivery

// A stop that's `stranded` has no supplier. One that's `linked` may still be downstream of it.
pub type Supply = source | linked(Handover) | stranded(copies: Size) | spare | away

pub fn supply_of(id: StopId) -> Supply {
  if id == printer { return :source }
  if handover_to(book.map, id, delivery.issue) is some(handover) { return :linked(handover) }
  if book.is_away(id) { return :away }
  if is_idle(book.map, id) { return :spare }
  :stranded(load_of(book.map, id, delivery.issue).copies)
}
