import ./views/diagram { Diagram }

// The page stays light on a device that's set to dark, since a dark screen is a mirror in the sun.
view Page() {
  <div class="light page">
    <main><Diagram/></main>
  </div>
}
