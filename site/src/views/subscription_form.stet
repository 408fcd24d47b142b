import widgets/dialog
import ../naming { tidy }
import ../rules/chain { StopId }
import ../rules/issue { Issue, cover_date, issue_after, issues_a_year, last_issue }
import ../rules/subscription { Subscription, Term }
import ../state/book
import ../state/delivery
import ../state/editing

// Edits the subscription that's at this position in the plan, or else adds one to the round.
pub view SubscriptionForm(round: StopId, position: Size?, on.close) {
  var original = starting_point(round, position)
  var reader = @original.reader
  var chosen_round = round
  var first: Issue? = @original.first
  var last: Issue? = @original.last
  var earlier = @original.earlier

  live is_backward = @first is some(from) and @last is some(to) and to < from
  live entered = complete(tidy(@reader), @chosen_round, @first, @last, @kept)

  // Moving the first issue back over the whole of an earlier term replaces that term.
  live kept = @earlier.filter(term => term.first < (@first else last_issue))

  fn add_year() {
    renewed = (@entered else return).renewed(delivery.issue)
    @first = renewed.first
    @last = renewed.last
    @earlier = renewed.earlier
  }

  fn submit() {
    subscription = @entered else return
    match position {
      some(at) => editing.amend_subscription(at, @original, subscription)
      none => editing.subscribe(subscription)
    }

    on.close()
  }

  fn delete(at: Size) {
    editing.unsubscribe(at, @original)
    on.close()
  }

  <dialog.AlertDialog aria-labelledby="form-title" on.close={on.close()}>
    <form on.submit={submit()}>
      <h2 id="form-title">
        if position is none { "Add a subscription" } else { "Edit a subscription" }
      </h2>
      <label>"Reader's name" <input value={edit @reader} maxlength="60" autocomplete="off"/></label>
      <label>
        "Round"
        <select value={edit @chosen_round}>
          for id, stop in book.plan.stops {
            if stop.kind == :round { <option value="{id}">{stop.name}</option> }
          }
        </select>
      </label>
      <div class="issues">
        <IssueField label="From issue" number={edit @first}/>
        <IssueField label="To issue" number={edit @last}/>
      </div>
      for i, term in @kept key i { <p>"Also had Nos. {term.first} to {term.last}."</p> }
      <button type="button" disabled={@entered is none} on.click={add_year()}>"Add a year"</button>
      if @is_backward {
        <p class="problem" role="alert">"The last issue can't come before the first."</p>
      } else if @first is some(from) and overlaps(@kept, from) {
        <p class="problem" role="alert">"The first issue can't be one that they've already had."</p>
      }
      <footer>
        if position is some(at) {
          <button type="button" class="danger" on.click={delete(at)}>"Delete"</button>
        }
        <button type="button" on.click={on.close()}>"Cancel"</button>
        <button class="primary" disabled={@entered is none or tidy(@reader).is_empty()}>
          "Save"
        </button>
      </footer>
    </form>
  </dialog.AlertDialog>
}

view IssueField(label: Str, edit number: Issue?) {
  <label>
    {label}
    <input inputmode="numeric" aria-label={label} value={edit @number}/>
    <small>
      if @number is some(it) { {cover_date(it)} } else { "Give an issue's number." }
    </small>
  </label>
}

fn starting_point(round: StopId, position: Size?) -> Subscription {
  if position is some(at) { return book.plan.subscriptions[at] }
  first = delivery.issue
  Subscription { reader: "", round, first, last: issue_after(first, issues_a_year - 1) }
}

fn overlaps(earlier: [Term], first: Issue) -> Bool { earlier.any(term => term.last >= first) }

fn complete(
  reader: Str,
  round: StopId,
  from: Issue?,
  to: Issue?,
  earlier: [Term],
) -> Subscription? {
  (first, last) = (try from, try to)
  if last < first or overlaps(earlier, first) { return none }
  Subscription { reader, round, first, last, earlier }
}
