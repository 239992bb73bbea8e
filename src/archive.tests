// What's concluded on an archived painting doesn't follow the library.
import server/scenarios { TestClient }
import ../share/reasoning { reports_of }
import ./findings { painting_with_spot, reporting }
import ./main { play }
import ./people { senior }
import ./pigments { add_pigment }
import ./studies
import ./paintings

with scenarios

test "a new pigment doesn't clear an archived painting's flag" {
  play(() => {
    sam = senior("sam")
    id = painting_with_spot(sam)
    sam.send(reporting(id, reports_of(found: [:titanium])))
    sam.send(Server.paintings.set_archived(id, true))
    _ = add_pigment(sam, "Titanium yellow", [:titanium, :nickel, :antimony])
    expect sam.send(Server.studies.list(true))[0].unexplained == 1
  })
}
