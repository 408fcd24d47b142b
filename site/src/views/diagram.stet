// The shapes, arrows and labels, where a layout has put them.
import icons { Icon }
import ../layout { Layout, Spot }
import ../rules/counts { is_stranded }
import ../state/book
import ../state/screen
import ./geometry { arrowhead, ems, shaft }
import ./label { Label }
import ./shape { Shape }

pub view Diagram(drawn: Layout) {
  <div
    class="diagram"
    style.--scale="{screen.scale_for(drawn.width)}"
    style.--ems-across="{ems(drawn.width)}"
  >
    if drawn.stranded_height > 0 {
      <div class="band" style.height="{ems(drawn.stranded_height)}em">
        <h2><Icon name={icons.life_buoy}/>"Stranded: no path from the printer"</h2>
      </div>
    }
    <svg class="arrows" viewBox="0 0 {drawn.width} {drawn.height}" aria-hidden="true">
      for spot in drawn.spots { <Arrow spot={spot}/> }
    </svg>
    for spot in drawn.spots {
      <div class="spot" style.left="{ems(spot.corner.x)}em" style.top="{ems(spot.corner.y)}em">
        <Label id={spot.id}/>
        <Shape id={spot.id}/>
      </div>
    }
  </div>
}

view Arrow(spot: Spot) {
  tip = spot.route.last() else return

  <g id="arrow-{spot.id}" class.dry={is_stranded(book.map, spot.id)}>
    <path class="shaft" d={shaft(spot.route)}/>
    <path d={arrowhead(tip)}/>
  </g>
}
