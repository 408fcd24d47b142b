// It stands above the list of one-offs, so that a press can't bring a Cancel under her thumb.
import icons { Icon }
import ../rules/repeat { one_offs_before }
import ../state/book
import ../state/delivery
import ../state/editing

pub view RepeatButton() {
  if one_offs_before(book.plan, delivery.issue).is_empty() { return }

  <div class="repeat">
    <button on.click={editing.repeat_one_offs()}>
      <Icon name={icons.repeat}/>"Same as No. {delivery.issue - 1}"
    </button>
  </div>
}
