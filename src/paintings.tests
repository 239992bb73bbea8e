import test_tabs { css }
import server/scenarios
import ./main { play }
import ./studies
import ./helpers/accounts { analyst, senior }
import ./helpers/lab { add_painting, label_of }

with scenarios

test "a senior scientist adds a painting, corrects its label and archives it" with test_tabs {
  play(() => {
    tab = senior("sam").open_tab("/")
    tab.click("New painting")
    tab.type("Title", "Lemons")
    tab.type("Inventory number", "1904.17")
    tab.click("Add the painting")
    tab.click("Manage the painting")
    tab.click("Edit the label")
    tab.type("Artist", "Clara Peeters")
    tab.click("Save")
    expect tab.texts(css("main > header hgroup > *")) == ["Lemons", "Clara Peeters · 1904.17"]

    tab.click("Manage the painting")
    tab.click("Move to the archive")
    tab.click("Paintings")
    expect tab.count(css(".gallery li")) == 0
    tab.click("Archive")
    expect tab.texts(css(".gallery h2")) == ["Lemons"]
  })
}

test "an analyst finds a painting, and can't add or change one" with test_tabs {
  play(() => {
    (sam, ann) = (senior("sam"), analyst("ann"))
    for title in ["Lemons", "The Harbor", "Café at Night"] { _ = add_painting(sam, title) }
    tab = ann.open_tab("/")
    expect tab.texts(css(".gallery h2")) == ["Café at Night", "The Harbor", "Lemons"]
    tab.type("Search", "cafe")
    expect tab.texts(css(".gallery h2")) == ["Café at Night"] and not tab.is_visible("New painting")
    tab.click("Café at Night")
    expect not tab.is_visible("Manage the painting")
    expect add_painting(ann, "Pears") fails e and e.kind is :forbidden
    tab.visit("/paintings/nothing")
    expect tab.is_visible("There's no such painting.")
  })
}

test "the search goes by title, artist and number, and keeps the archive apart" with test_tabs {
  play(() => {
    sam = senior("Sam")
    lemons = Label {
      title: "Lemons",
      artist: "Clara Peeters",
      made: "1640",
      inventory_number: "1904.17",
    }

    harbor = Label {
      ..lemons,
      title: "The Harbor",
      artist: "Jan van Goyen",
      inventory_number: "1950.3",
    }

    _ = sam.send(Server.paintings.add(lemons))
    sam.send(Server.paintings.set_archived(sam.send(Server.paintings.add(harbor)), true))
    tab = sam.open_tab("/")
    for words in ["peeters", "1904.17"] {
      tab.type("Search", words)
      expect tab.texts(css(".gallery h2")) == ["Lemons"]
    }

    for words in ["goyen", "1640"] {
      tab.type("Search", words)
      expect tab.is_visible("No painting matches that.")
    }

    tab.click("Archive")
    tab.type("Search", "goyen")
    expect tab.texts(css(".gallery h2")) == ["The Harbor"]
  })
}

test "the second of two corrections to a label doesn't overwrite the first" {
  play(() => {
    (sam, sue) = (senior("sam"), senior("sue"))
    id = add_painting(sam, "Lemons")
    _ = sam.send(Server.paintings.relabel(id, Edit.of(label_of("Lemons"), label_of("Limes"))))
    late = Server.paintings.relabel(id, Edit.of(label_of("Lemons"), label_of("Quinces")))
    expect sue.send(late) fails e and e.code == "changed_elsewhere"
    expect sue.send(Server.studies.one(id)).painting.label.title == "Limes"
  })
}
