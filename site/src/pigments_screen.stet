// The lab's library of pigments.
import ../../src/pigments
import ./layout { Layout }

view PigmentsScreen() at "/" in Layout {
  live library = await Server.pigments.list()

  <h1>"Pigments"</h1>
  <ul class="list">
    for pigment in @library { <li>{pigment.name}</li> }
  </ul>
  <button on.click={Server.sign_out("/")}>"Sign out"</button>
}
