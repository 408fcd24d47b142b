import ./book

// Holds something that's about the plan as it is now. It lapses as soon as the plan changes, as it
// may by Undo or in another tab.
pub helper lapsing<T: Copy + Owned>() {
  var held: T? = none
  var revision = 0

  pub live value: T? = if @revision == book.revision { @held } else { none }

  pub fn set(take next: T?) {
    @held = next
    @revision = book.revision
  }
}
