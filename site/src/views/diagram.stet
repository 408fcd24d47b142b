import icons { Icon }
import ../layout { Layout, Spot, arrange }
import ../rules/counts { is_stranded }
import ../rules/duties { handover_to }
import ../rules/plan { printer }
import ../state/book
import ../state/delivery
import ../state/screen
import ./drawing { arrowhead, ems, shaft }
import ./handover_list { HandoverList }
import ./label { AwayMark, Label, LooseEnd }
import ./shape { Shape }

// A printout has a drawing of its own, so it's the same from any screen, and can't disturb that.
pub view Diagram() {
  <Drawing room={screen.room} is_printout={false}/>
  if screen.is_printing { <Drawing room={screen.ideal_room} is_printout={true}/> }
}

view Drawing(room: Int, is_printout: Bool) {
  live unusual = book.map.stops.keys().filter(id => book.is_unusual(id))
  live drawn = arrange(book.map, room, tabbed: @unusual)

  <div class="paper" class.printout={is_printout} style.--ems-down="{ems(@drawn.height)}">
    <Picture drawn={@drawn}/>
    if is_printout {
      <div class="handovers"><HandoverList ids={@drawn.spots.map(spot => spot.id)}/></div>
    }
  </div>
}

view Picture(drawn: Layout) {
  <div
    class="diagram"
    style.--scale="{screen.scale_for(drawn.width)}"
    style.--ems-across="{ems(drawn.width)}"
  >
    if drawn.stranded_height > 0 {
      <div class="band" style.height="{ems(drawn.stranded_height)}em">
        <h2><Icon name={icons.life_buoy}/>"Stranded: no path from the printer"</h2>
      </div>
    }
    <svg class="arrows" viewBox="0 0 {drawn.width} {drawn.height}" aria-hidden="true">
      for spot in drawn.spots { <Arrow spot={spot}/> }
    </svg>
    for spot in drawn.spots {
      <div class="spot" style.left="{ems(spot.corner.x)}em" style.top="{ems(spot.corner.y)}em">
        if handover_to(book.map, spot.id, delivery.issue) is some(handover) {
          <Label handover={handover}/>
        } else if book.is_away(spot.id) {
          <AwayMark id={spot.id}/>
        } else if spot.id != printer {
          <LooseEnd id={spot.id}/>
        }
        <Shape id={spot.id}/>
      </div>
    }
  </div>
}

view Arrow(spot: Spot) {
  tip = spot.route.last() else return

  <g id="arrow-{spot.id}" class.dry={is_stranded(book.map, spot.id)}>
    <path class="shaft" d={shaft(spot.route)}/>
    <path d={arrowhead(tip)}/>
  </g>
}
