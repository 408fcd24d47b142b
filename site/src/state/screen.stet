// How much room there is for the diagram.

const panel_width = 330
const margins = 56

// The sample island fans out fully in this much room.
const ideal_room = 1000.0

var window_width = Window.size().0

task follow_window {
  loop {
    await Window.wait_for(["resize"])
    @window_width = Window.size().0
  }
}

pub live is_wide = @window_width >= 1100

live pixels = F64(@window_width - margins - (if @is_wide { panel_width } else { 0 }))

// The diagram grows to fill a large screen, but never shrinks enough to be hard to read.
pub live scale = if @pixels < 0.875 * ideal_room { 1.0 } else { min(@pixels / ideal_room, 1.3) }

pub live room = (@pixels / @scale).to_int_clamped(0, 100_000)
