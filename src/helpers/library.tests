// Changing the library of pigments, and reading it back.
import calls { Edit, Seen }
import unicode
import server/scenarios { TestClient }
import ../../share/pigment { Composition, Pigment, PigmentName }
import ../pigments { Details }

pub fn details_of(name: PigmentName, elements: Composition) -> Details {
  Details { name, formula: "", color: "#808080", elements }
}

pub fn details_in(listed: Pigment) -> Details {
  Pigment { name, formula, color, elements, .. } = listed
  Details { name, formula, color, elements }
}

pub fn add_pigment(client: TestClient, name: PigmentName, elements: Composition) -> Text {
  client.send(Server.pigments.add(details_of(name, elements)))
}

pub fn pigment_named(client: TestClient, name: Str) -> Pigment {
  copy (client.send(Server.pigments.list()).first_where(it => it.name == name) else never)
}

pub fn remove_pigment(client: TestClient, name: Str) {
  client.send(Server.pigments.remove(Seen.of(pigment_named(client, name))))
}

pub fn rename_pigment(client: TestClient, from: Str, to: PigmentName) {
  listed = pigment_named(client, from)
  was = details_in(listed)
  _ = client.send(Server.pigments.update(listed.id, Edit.of(was, Details { ..was, name: to })))
}

pub fn pigment_names(member: TestClient) -> List<Text> {
  member.send(Server.pigments.list()).map(pigment => Text(pigment.name))
}

// How a name can come out when it's typed, or pasted from an article.
pub type Slip = capitals | padded | two_spaces | no_break_space | en_dash | soft_hyphen | ligature

pub table with_slip(name: Str, slip: Slip) -> Text {
  _ | :capitals       => unicode.upper(name)
  _ | :padded         => " {name}\u{200b}"
  _ | :two_spaces     => name.replace(" ", "  ")
  _ | :no_break_space => name.replace(" ", "\u{a0}")
  _ | :en_dash        => name.replace("-", "\u{2013}")
  _ | :soft_hyphen    => name.replace("l", "l\u{ad}")
  _ | :ligature       => name.replace("fi", "\u{fb01}")
}
