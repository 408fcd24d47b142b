import icons { Icon }
import widgets/dialog
import ../state/panel
import ../state/screen
import ./call_list { CallList }
import ./stop_details { StopDetails }

pub view Panel() {
  if screen.is_wide {
    <aside tabindex="-1"><Contents/></aside>
  } else if panel.topic is not none {
    <dialog.Sheet
      side={:bottom}
      class="sheet"
      aria-labelledby="panel-title"
      on.close={panel.close()}
    >
      <div><Contents/></div>
    </dialog.Sheet>
  }
}

view Contents() {
  if not screen.is_wide or panel.topic is some(:stop(_)) {
    <div class="corner">
      <button class="icon" aria-label="Close" on.click={panel.close()}>
        <Icon name={icons.x}/>
      </button>
    </div>
  }
  if panel.topic is some(:stop(id)) { <StopDetails id={id}/> } else { <CallList/> }
}
