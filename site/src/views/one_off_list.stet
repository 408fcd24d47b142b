// The chosen issue's one-offs, in the order that they're applied.
import icons { Icon }
import ../rules/issue_map { broken_in }
import ../state/book
import ../state/delivery
import ../state/editing
import ../wording { describe_one_off, explain_broken }

pub view OneOffList() {
  live one_offs = book.plan.one_offs_in(delivery.issue)
  live broken = broken_in(book.plan, delivery.issue)

  if @one_offs.is_empty() { return }

  <section class="one-offs" aria-labelledby="one-offs-title">
    <h2 id="one-offs-title">"One-offs in No. {delivery.issue}"</h2>
    <ul>
      for one_off in @one_offs {
        said = describe_one_off(book.plan, one_off)
        <li class.broken={@broken.has(one_off)}>
          <p>
            {said}
            if @broken.get(one_off) is some(fault) {
              " " <b>{explain_broken(book.plan, one_off, fault)}</b>
            }
          </p>
          <button aria-label="Cancel: {said}" on.click={editing.cancel_one_off(one_off)}>
            <Icon name={icons.x}/>"Cancel"
          </button>
        </li>
      }
    </ul>
  </section>
}
