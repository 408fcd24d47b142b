import ../state/dialogs
import ./stop_form { StopForm }
import ./subscribers { Subscribers }

pub view OpenDialog() {
  showing = dialogs.showing else return

  match showing {
    :new_stop => <StopForm id={none}/>
    :edit_stop(id) => <StopForm key={id} id={id}/>
    :subscribers(round) => <Subscribers key={round} round={round}/>
  }
}
