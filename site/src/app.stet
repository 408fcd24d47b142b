import widgets/dialog
import widgets/shortcuts
import ./state/commands { commands, perform }
import ./views/dock { Dock }
import ./views/masthead { Masthead }
import ./views/one_off_list { OneOffList }
import ./views/open_dialog { OpenDialog }
import ./views/paper { Printout, ScreenMap }
import ./views/repeat_button { RepeatButton }
import ./views/side_panel { Panel }

// The page stays light on a device that's set to dark, since a dark screen is a mirror in the sun.
view Page() {
  var listener = shortcuts.Listener()

  <div
    class="light page"
    on.keydown={if @listener.press(event, commands) is some(chosen) { perform(chosen) }}
  >
    <Masthead/>
    <main><RepeatButton/><OneOffList/><ScreenMap/><Printout/></main>
    <Dock/>
    <Panel/>
    <OpenDialog/>
    <dialog.ConfirmDialog/>
  </div>
}
