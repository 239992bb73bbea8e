import test_tabs
import server/scenarios
import ./main { play }
import ./studies
import ./helpers/accounts { senior }
import ./helpers/screen { shown }

test "the first senior scientist can load an example to look around in" with scenarios, test_tabs {
  play(() => {
    sam = senior("sam")
    tab = sam.open_tab("/")
    tab.click("Load an example")
    expect tab.title() == "Still Life with Lemons and a Jug"

    id = copy sam.send(Server.studies.list(false))[0].painting.id
    expect sam.send(Server.studies.one(id)).spots.map(spot => spot.observations.size)
      == [14, 25, 15, 5, 11, 0]
    expect sam.send(Server.studies.one(id)).set_aside.size == 10
    expect sam.send(Server.pigments.list()).size == 29 and sam.get("/photos/{id}").status() == 200

    tab.click("Spot 2")
    expect shown(tab, "Blue paint").marked == ["Ultramarine"]
    expect shown(tab, "Ground").marked == ["Chalk"] and shown(tab, "Whole spot").warnings.is_empty()
  })
}
