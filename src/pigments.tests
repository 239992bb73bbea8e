import test_tabs { css }
import server/scenarios { wait }
import ../share/elements { Element }
import ./main { play }
import ./helpers/accounts { analyst, senior, signed_in }
import ./helpers/library { Slip, add_pigment, details_in, details_of, pigment_names, with_slip }

with scenarios

test "the library is in order of name, and only a senior scientist adds to it" {
  play(() => {
    (sam, ann) = (senior("sam"), analyst("ann"))
    _ = add_pigment(sam, "Vermilion", [:mercury, :sulfur])
    _ = add_pigment(sam, "azurite", [:copper])
    expect add_pigment(ann, "Chalk", [:calcium]) fails e and e.kind is :forbidden
    expect pigment_names(ann) == ["azurite", "Vermilion"]
  })
}

test "no two pigments have the same name, however it's typed" {
  play(() => {
    sam = senior("sam")
    _ = add_pigment(sam, "Lead white", [:lead])
    expect add_pigment(sam, " lead WHITE", [:lead]) fails e
      and e.message == "Lead white is already in the library."
  })
}

test "a name that differs only in a space, which a browser doesn't show, is the same name" {
  play(() => {
    sam = senior("sam")
    _ = add_pigment(sam, "Lead white", [:lead])
    expect add_pigment(sam, "Lead  white", [:lead]) fails e
      and e.message == "Lead white is already in the library."
  })
}

test "a pigment can't be renamed to another's name" {
  play(() => {
    sam = senior("sam")
    _ = add_pigment(sam, "Lead white", [:lead])
    id = add_pigment(sam, "Chalk", [:calcium])
    renaming = Edit.of(details_of("Chalk", [:calcium]), details_of("LEAD white", [:calcium]))
    expect sam.send(Server.pigments.update(id, renaming)) fails e
      and e.message == "Lead white is already in the library."
    expect pigment_names(sam) == ["Chalk", "Lead white"]
  })
}

test "a pigment has at least one element, and none twice" {
  expect Composition.of([]) is none
  expect Composition.of([Element.lead, Element.lead]) is none
}

test "a pigment isn't removed or overwritten from a screen that's out of date" {
  play(() => {
    (sam, sue) = (senior("sam"), senior("sue"))
    id = add_pigment(sam, "Smalt", [:cobalt])
    seen = copy sue.send(Server.pigments.list())[0]
    was = details_of("Smalt", [:cobalt])
    _ = sam.send(Server.pigments.update(id, Edit.of(was, details_of("Smalt", [:cobalt, :silicon]))))

    late_edit = Edit.of(was, details_of("Cobalt glass", [:cobalt]))
    expect sue.send(Server.pigments.update(id, late_edit)) fails e and e.code == "changed_elsewhere"
    expect sue.send(Server.pigments.remove(Seen.of(seen))) fails e and e.code == "changed_elsewhere"
    sue.send(Server.pigments.remove(Seen.of(sue.send(Server.pigments.list())[0])))
    expect sam.send(Server.pigments.update(id, late_edit)) fails e
      and e.message == "That pigment has been removed."
  })
}

test "the common pigments are added once, and don't replace the lab's own" {
  play(() => {
    sam = senior("sam")
    _ = add_pigment(sam, "azurite", [:copper, :carbon])
    expect sam.send(Server.pigments.add_common(common_pigments.names)) == 28
    expect sam.send(Server.pigments.add_common(common_pigments.names)) == 0
    expect sam.send(Server.pigments.list())[0].elements == [Element.copper, :carbon]
  })
}

// ## Against a model

// The first two are among the common pigments. An accent, a missing space and another word each
// make a different name.
table Subject  | plain: Str {
  lead_white   | "Lead white"
  lead_tin     | "Lead-tin yellow"
  lead_tin_ii  | "Lead-tin yellow II"
  sulfide      | "Zinc sulfide"
  run_together | "Zincsulfide"
  accented     | "Zínc sulfide"
}

type Slips = List<Slip> where it.size <= 2

data Typed { subject: Subject, slips: Slips, elements: (Element, Element) }

fn Typed.details(self) -> Details {
  var name = Text(@subject.plain)
  for slip in @slips { name = with_slip(name, slip) }
  elements = Set.of([@elements.0, @elements.1]).into_list()
  details_of(PigmentName.of(name) else never, Composition.of(elements) else never)
}

type LibraryStep = add(Typed) | update(Subject, Typed) | remove(Subject) | add_common
type LibrarySteps = List<LibraryStep> where it.size <= 8

test "the library has each pigment once, as it was last entered" (
  first_slip: Slip,
  steps: LibrarySteps,
) {
  set_time_limit(2m)
  play(() => {
    admin = signed_in("admin")
    var model = Map<Text, Details>()  // by the name as it's plainly written

    // It begins with half of the names, so that many steps clash.
    start = [Subject.lead_white, :lead_tin, :sulfide].map(subject => {
      LibraryStep.add(Typed { subject, slips: [first_slip], elements: (:lead, :tin) })
    })

    for step in start + steps {
      library = admin.send(Server.pigments.list())
      match step {
        :add(typed) => {
          is_free = not model.has(typed.subject.plain)
          status = admin.post_call(Server.pigments.add(typed.details())).status()
          expect status == if is_free { 200 } else { 400 }
          if is_free { model[typed.subject.plain] = typed.details() }
        }
        :update(subject, typed) => {
          was = model.swap_remove(subject.plain) else continue
          id = (library.first_where(it => it.name == was.name) else never).id
          is_free = not model.has(typed.subject.plain)
          reply = admin.post_call(Server.pigments.update(id, Edit.of(was, typed.details())))
          expect reply.status() == if is_free { 200 } else { 400 }
          if is_free {
            model[typed.subject.plain] = typed.details()
          } else {
            model[subject.plain] = was
          }
        }
        :remove(subject) => {
          was = model.swap_remove(subject.plain) else continue
          shown = library.first_where(it => it.name == was.name) else never
          admin.send(Server.pigments.remove(Seen.of(shown)))
        }
        :add_common => {
          _ = admin.send(Server.pigments.add_common(common_pigments.names))
          for common in common_pigments.all() {
            state.Pigment { name, formula, color, elements } = common
            _ = model.get_or_insert(name, Details { name, formula, color, elements })
          }
        }
      }

      listed = admin.send(Server.pigments.list()).map(it => details_in(it))
      expect listed.sorted_by(it => copy it.name) == model.values().sorted_by(it => copy it.name)
    }
  })
}

// ## Through the page

test "a senior scientist enters, corrects and removes a pigment" with test_tabs {
  play(() => {
    tab = senior("sam").open_tab("/pigments")
    expect tab.is_visible("No pigments have been entered yet.")
    tab.click("New pigment")
    tab.type("Name", "Vermilion")
    tab.click("Add to the library")
    expect tab.has_text(css("dialog"), "Choose at least one element.")
    for element in ["Sulfur", "Lead"] { tab.click(element) }
    tab.click("Add to the library")
    expect tab.texts(css("td .symbol")) == ["Pb", "S"]

    tab.click("Edit Vermilion")
    for element in ["Lead", "Mercury"] { tab.click(element) }
    tab.type("Color", "#d9381e")
    tab.click("Save")
    expect tab.attribute(css("td .swatch"), "style") == "background-color: rgb(217, 56, 30);"
    expect tab.texts(css("td .symbol")) == ["Hg", "S"]

    tab.click("Remove Vermilion")
    tab.click("Remove")
    expect tab.is_visible("No pigments have been entered yet.")
  })
}

test "a pigment's name has up to 60 characters, however many bytes they take" with test_tabs {
  play(() => {
    sam = senior("Sam")
    tab = sam.open_tab("/pigments")
    for target in ["New pigment", "Lead"] { tab.click(target) }
    tab.type("Name", "é".repeat(61))
    tab.click("Add to the library")
    expect tab.is_visible("Enter a name of up to 60 characters.") and pigment_names(sam).is_empty()
    tab.type("Name", "é".repeat(60))
    tab.click("Add to the library")
    expect pigment_names(sam) == ["é".repeat(60)]
  })
}

test "an analyst searches the library by element, and has no buttons to change it" with test_tabs {
  play(() => {
    _ = senior("sam").send(Server.pigments.add_common(common_pigments.names))
    tab = analyst("ann").open_tab("/pigments")
    tab.type("Name or element", "arsenic")
    wait(1s)
    expect tab.texts(css("td .pigment-label")) == ["Emerald green", "Orpiment"]
    expect tab.count(css("td button")) == 0 and not tab.is_visible("New pigment")
  })
}
