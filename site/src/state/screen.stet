// How much room there is for the diagram.

const panel_width = 330
const roomy_margins = 56
const tight_margins = 16
const least_scale = 0.875
const most_scale = 1.3

// The sample island fans out fully in this much room.
const ideal_room = 1000.0

var window_width = Window.size().0

task follow_window {
  loop {
    await Window.wait_for(["resize"])
    @window_width = Window.size().0
  }
}

pub var is_printing = false

task follow_printing {
  loop {
    await Window.wait_for(["beforeprint"])
    @is_printing = true
    await Window.wait_for(["afterprint"])
    @is_printing = false
  }
}

pub live is_wide = @window_width >= 1100

live map_width = @window_width - (if @is_wide { panel_width } else { 0 })
live pixels = F64(@map_width - roomy_margins)

// The diagram grows to fill a large screen. One that's too small to fan it out gets the normal
// size.
live scale = if @pixels < least_scale * ideal_room {
  1.0
} else {
  min(@pixels / ideal_room, most_scale)
}

// A printout is laid out the same way from any screen.
pub live room =
  (if @is_printing { ideal_room } else { @pixels / @scale }).to_int_clamped(0, 100_000)

// A diagram that's still too wide shrinks a little, and then scrolls, so that it stays readable.
pub fn scale_for(diagram_width: Int) -> F64 {
  (F64(@map_width - tight_margins) / F64(diagram_width)).clamp(least_scale, @scale)
}
