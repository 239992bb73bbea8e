import server/scenarios { TestClient }
import ../share/elements { Element }
import ./account { joined, signed_in }
import ./main { play }

with scenarios

pub fn details_of(name: PigmentName, elements: Composition) -> Details {
  Details { name, formula: "", color: "#808080", elements }
}

pub fn add_pigment(senior: TestClient, name: PigmentName, elements: Composition) -> Text {
  senior.send(Server.pigments.add(details_of(name, elements)))
}

fn names(member: TestClient) -> List<Text> {
  member.send(Server.pigments.list()).map(pigment => Text(pigment.name))
}

test "the library is in order of name, and only a senior scientist adds to it" {
  play(() => {
    (senior, ann) = (signed_in("admin"), joined("ann"))
    _ = add_pigment(senior, "Vermilion", [:mercury, :sulfur])
    _ = add_pigment(senior, "azurite", [:copper])
    expect add_pigment(ann, "Chalk", [:calcium]) fails e and e.kind is :forbidden
    expect names(ann) == ["azurite", "Vermilion"]
  })
}

test "no two pigments have the same name, however it's typed" {
  play(() => {
    senior = signed_in("admin")
    _ = add_pigment(senior, "Lead white", [:lead])
    expect add_pigment(senior, " lead WHITE", [:lead]) fails e
      and e.message == "Lead white is already in the library."
  })
}

test "a pigment has at least one element, and none twice" {
  expect Composition.of([]) is none
  expect Composition.of([Element.lead, Element.lead]) is none
}
