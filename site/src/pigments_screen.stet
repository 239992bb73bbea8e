// The lab's library of pigments.
import ../../src/pigments
import ./layout { Shell }

view PigmentsScreen() at "/" in Shell {
  live library = await Server.pigments.list()

  <h1>"Pigments"</h1>
  <ul class="list">
    for pigment in @library { <li>{pigment.name}</li> }
  </ul>
}
