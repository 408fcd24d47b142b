// How much room there is for the diagram. It's in pixels at the normal size of type, since the
// diagram and the panel both grow with the type.

const panel_width = 330
const roomy_margins = 56
const tight_margins = 16
const least_scale = 0.875
const most_scale = 1.3

// The sample island fans out fully in this much room.
pub const ideal_room = 1000

const normal_type_size = 16

var window_width = Window.size().0
var type_size = find_type_size()

// A new size of type has no event, but she has to leave the page to choose one.
task follow_window {
  loop {
    await Window.wait_for(["resize", "focus"])
    @window_width = Window.size().0
    @type_size = find_type_size()
  }
}

// The font size in the browser's settings, or the normal one if that's larger. It's found from how
// many ems wide the window is, since measuring an element would send every page test to Chromium.
fn find_type_size() -> Int {
  width = F64(Window.size().0)
  var size = normal_type_size
  while width > 0.0 and Window.matches_media("(max-width: {width / (F64(size) + 0.5)}em)") {
    size += 1
  }

  size
}

pub live is_wide = @window_width >= 1100

live map_width =
  @window_width * normal_type_size / @type_size - (if @is_wide { panel_width } else { 0 })

live pixels = F64(@map_width - roomy_margins)

// The diagram grows to fill a large screen. One that's too small to fan it out gets the normal
// size.
live scale = if @pixels < least_scale * F64(ideal_room) {
  1.0
} else {
  min(@pixels / F64(ideal_room), most_scale)
}

pub live room = (@pixels / @scale).to_int_clamped(0, 100_000)

// A diagram that's still too wide shrinks a little, and then scrolls, so that it stays readable.
pub fn scale_for(diagram_width: Int) -> F64 {
  (F64(@map_width - tight_margins) / F64(diagram_width)).clamp(least_scale, @scale)
}
