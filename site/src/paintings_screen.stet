// The first screen.
import ../../src/pigments
import ./layout { Shell }

view PaintingsScreen() at "/" in Shell {
  live library = await Server.pigments.list()

  <h1>"Paintings"</h1>
  <a href="/pigments">"The library has {@library.size.with_noun("pigment", "pigments")}."</a>
}
