// Starting a printout, and knowing when the browser is making one.

// Whether the printout is drawn. It's never seen on the screen.
pub var is_printing = false

// Both events can come before either task wakes, so each has a task that's always waiting for it.
task notice_printing {
  loop {
    await Window.wait_for(["beforeprint"])
    @is_printing = true
  }
}

task notice_end_of_printing {
  loop {
    await Window.wait_for(["afterprint"])
    @is_printing = false
  }
}

// Nothing can be drawn during `Window.print`, so the printout has to be there first.
pub action print() {
  skip if running

  @is_printing = true
  _ = await Window.next_frame()
  Window.print()
}
