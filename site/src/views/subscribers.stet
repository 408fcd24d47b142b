// The list of a round's subscriptions.
import fields
import icons { Icon }
import extra/data_table
import widgets/dialog
import ../rules/chain { StopId }
import ../rules/counts { load_of }
import ../rules/subscription { Standing }
import ../state/book
import ../state/delivery
import ../state/dialogs
import ../wording { copies, name_of, slips }
import ./subscription_form { SubscriptionForm }

pub data Row { position: Size, reader: Text, first: Int, last: Int, status: Text }

pub Row is fields.Fields

table describe(standing: Standing) -> Str {
  :not_started => "Not started"
  :running     => "Copy"
  :last_copy   => "Copy and slip"
  :lapsed      => "Lapsed"
}

type Form = closed | adding | editing(Size)

pub view Subscribers(round: StopId) {
  var open_form = Form.closed

  load = load_of(book.plan, round, delivery.issue)

  <dialog.Dialog class="subscribers" aria-labelledby="list-title" on.close={dialogs.close()}>
    <header>
      <hgroup>
        <h2 id="list-title">"{name_of(book.plan, round)} subscribers"</h2>
        <p>"No. {delivery.issue} takes {copies(load.copies)} and {slips(load.slips)}."</p>
      </hgroup>
      <button class="icon" aria-label="Close the list" on.click={dialogs.close()}>
        <Icon name={icons.x}/>
      </button>
    </header>
    <ReaderTable round={round} on.open={@open_form = value}/>
  </dialog.Dialog>
  match @open_form {
    :closed => {}
    :adding => <SubscriptionForm round={round} position={none} on.close={@open_form = :closed}/>
    :editing(at) => <SubscriptionForm round={round} position={at} on.close={@open_form = :closed}/>
  }
}

view ReaderTable(round: StopId, on.open: Form) {
  live columns = [
    data_table.column("reader", "Reader"),
    data_table.column("first", "First issue", numeric: true),
    data_table.column("last", "Last issue", numeric: true),
    data_table.column("status", "This issue"),
  ]
  live readers =
    data_table.table(rows_of(round), row => "{row.position}", @columns, default_sort: "reader")

  <div class="tools">
    <data_table.Search table={@readers} label="Find a reader"/>
    <button class="primary" on.click={on.open(:adding)}>"New subscriber"</button>
  </div>
  <data_table.Table
    table={@readers}
    label="Subscribers"
    empty="Nobody on this round subscribes yet."
    class="readers"
  >
    view cell(row, field) {
      if field == "reader" {
        <button
          class="link"
          aria-label="Edit {row.reader}"
          on.click={on.open(:editing(row.position))}
        >
          {row.reader}
        </button>
      } else {
        {@readers.cell_text(row, field)}
      }
    }
  </data_table.Table>
  <data_table.Footer table={@readers}/>
}

fn rows_of(round: StopId) -> List<Row> {
  var rows = List<Row>()
  for position, it in book.plan.subscriptions {
    if it.round != round { continue }
    status = describe(it.standing(delivery.issue))
    term = it.term_for(delivery.issue)
    rows.push(Row { position, reader: it.reader, first: term.first, last: term.last, status })
  }

  rows
}
