// "Add the common pigments", which adds only what a senior scientist has agreed to.
import test_tabs { BrowserTab, css }
import server/scenarios { wait }
import ./example
import ./main { play }
import ./pigments
import ./helpers/accounts { senior, signed_in }
import ./helpers/library { add_pigment, pigment_names, remove_pigment, rename_pigment }

with scenarios, test_tabs

fn offered(tab: BrowserTab) -> List<Text> { tab.texts(css("dialog .pigment-label")) }

fn untick(tab: BrowserTab, name: Str) { tab.click(css("dialog label", text: name)) }

test "a renamed or removed pigment comes back only if that's confirmed" {
  set_time_limit(2m)
  play(() => {
    sam = senior("Sam")
    id = sam.send(Server.example.load())
    rename_pigment(sam, "Lead-tin yellow", "Lead-tin yellow (type I)")
    remove_pigment(sam, "Titanium white")
    tab = sam.open_tab("/pigments")
    tab.click("Add the common pigments")
    expect pigment_names(sam).size == 28
    expect offered(tab) == ["Lead-tin yellow", "Titanium white"]
    expect tab.has_text(css("dialog"), "a candidate for every painting under study")
    tab.click("Cancel")
    expect pigment_names(sam).size == 28

    tab.click("Add the common pigments")
    untick(tab, "Lead-tin yellow")
    remove_pigment(signed_in("admin"), "Chalk")
    wait(15s)
    tab.click("Add 1 pigment")
    library = pigment_names(sam)
    expect library.size == 28 and library.has("Titanium white") and not library.has("Chalk")
    tab.visit("/paintings/{id}/spots/1")
    expect tab.texts(css(".marked .pigment-label")).has("Lead-tin yellow (type I)")
  })
}

test "an empty library is offered all 29, on a phone too" {
  set_time_limit(2m)
  play(() => {
    sam = senior("Sam")
    tab = sam.open_tab("/pigments")
    tab.resize(390, 700)
    tab.click("Add the common pigments")
    expect offered(tab).size == 29 and not tab.overflows_horizontally(css("dialog"))
    button = tab.bounding_box("Add 29 pigments")
    expect button.y + button.height < 700.0
    tab.click("Add 29 pigments")
    expect pigment_names(sam).size == 29

    tab.click("Add the common pigments")
    expect tab.is_visible("The library already has them all.") and tab.count(css("dialog")) == 0
  })
}

// ## Whatever the lab has done to each

table Fate             | is_offered: Bool | is_added: Bool {
  removed              | true             | true
  renamed              | true             | true
  removed_and_left_out | true             | false
  renamed_and_left_out | true             | false
  entered_while_asking | true             | false
  kept                 | false            | false
  removed_while_asking | false            | false
}

// The rest of the common pigments are kept.
test "the library gains just what was listed, left ticked and confirmed" (fates: [Fate; 7]) {
  set_time_limit(5m)
  play(() => {
    admin = signed_in("admin")
    _ = admin.send(Server.pigments.add_common(names))
    common = List.filled_by(fates.size, i => (copy all()[i].name, fates[i]))
    for (name, fate) in common {
      if fate is :renamed | :renamed_and_left_out {
        rename_pigment(admin, name, PigmentName.of("Our {name}") else never)
      } else if fate.is_offered {
        remove_pigment(admin, name)
      }
    }

    untouched = admin.send(Server.pigments.list())
    tab = admin.open_tab("/pigments")
    tab.click("Add the common pigments")
    expect admin.send(Server.pigments.list()) == untouched
    expect offered(tab) == common.filter(it => it.1.is_offered).map(it => Text(it.0)).sorted()
    for (name, fate) in common {
      match fate {
        :removed_and_left_out | :renamed_and_left_out => untick(tab, name)
        :entered_while_asking => _ = add_pigment(admin, name, [:carbon])
        :removed_while_asking => remove_pigment(admin, name)
        :removed | :renamed | :kept => {}
      }
    }

    wait(15s)
    before = admin.send(Server.pigments.list())
    if common.any(it => it.1.is_offered) { tab.click(css("dialog .primary")) }
    after = admin.send(Server.pigments.list())
    expect before.all(pigment => after.has(pigment))
    expect after.filter(pigment => not before.has(pigment)).map(it => Text(it.name)).sorted()
      == common.filter(it => it.1.is_added).map(it => Text(it.0)).sorted()
  })
}
