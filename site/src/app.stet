import ./views/diagram { Diagram }
import ./views/masthead { Masthead }

// The page stays light on a device that's set to dark, since a dark screen is a mirror in the sun.
view Page() {
  <div class="light page">
    <Masthead/>
    <main><Diagram/></main>
  </div>
}
