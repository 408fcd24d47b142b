// The diagram is laid out twice: for the screen, and apart from that for a printout. So a printout
// is the same from any screen, and can't disturb it.
import ../layout { arrange }
import ../state/book
import ../state/printing
import ../state/screen
import ./diagram { Diagram }
import ./geometry { ems }
import ./handover_list { HandoverList }

pub view ScreenMap() { <Paper room={screen.room} is_printout={false}/> }

pub view Printout() {
  if printing.is_printing { <Paper room={screen.ideal_room} is_printout={true}/> }
}

// Lays the diagram out in this much room. A printout also has the list, and paper.css chooses which
// of the two is printed.
view Paper(room: Int, is_printout: Bool) {
  live unusual = book.map.stops.keys().filter(id => book.is_unusual(id))
  live drawn = arrange(book.map, room, tabbed: @unusual)

  <div class="paper" class.printout={is_printout} style.--ems-down="{ems(@drawn.height)}">
    <Diagram drawn={@drawn}/>
    if is_printout {
      <div class="handovers"><HandoverList ids={@drawn.spots.map(spot => spot.id)}/></div>
    }
  </div>
}
