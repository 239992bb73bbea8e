// Paintings, their photographs, spots and layers, and the labs that many scenes start from.
import calls
import codec
import server/scenarios { TestClient }
import ../../share/samples { palette }
import ../layers { NewLayer }
import ../paintings { Label }
import ../photos
import ../spots { Details }
import ../state { Description, LayerName, Title }
import ../studies
import ./accounts { analyst, senior }
import ./library { add_pigment }

pub fn label_of(title: Str) -> Label {
  Label { title: Title.of(title) else never, artist: "", made: "", inventory_number: "" }
}

pub fn add_painting(client: TestClient, title: Str) -> Text {
  client.send(Server.paintings.add(label_of(title)))
}

// A PNG of one pixel.
pub fn tiny_png() -> List<u8> {
  codec.from_base64(
    "iVBORw0KGgoAAAANSUhEUgAAAAEAAAABCAYAAAAfFcSJAAAADUlEQVR42mNk+M9QDwADhgGAWjR9awAAAABJRU5ErkJggg=="
  ) else never
}

pub fn upload_of(bytes: [u8]) -> calls.Upload<15_000_000> {
  calls.Upload { client_file_name: "a.png", client_content_type: "image/png", bytes }
}

pub fn shown_id(client: TestClient, id: Str) -> Text? {
  copy client.send(Server.studies.one(id)).painting.photo_id
}

pub fn set_photo(staff: TestClient, id: Str, bytes: [u8]) {
  staff.send(Server.photos.set(id, shown_id(staff, id), upload_of(bytes)))
}

pub fn middle(description: Description) -> Details {
  Details { description, across: 500, down: 500 }
}

pub fn mark_spot(client: TestClient, painting_id: Str, description: Description = "Sky") -> Int {
  client.send(Server.spots.mark(painting_id, middle(description)))
}

// Adds it at spot 1.
pub fn add_layer(client: TestClient, id: Str, name: Str, under: Int? = none) -> Int {
  client.send(Server.layers.add(id, 1, NewLayer { name: LayerName.of(name) else never, under }))
}

pub fn layer_names(client: TestClient, id: Str) -> List<Text> {
  client.send(Server.studies.one(id)).spots[0].layers.map(layer => Text(layer.name))
}

// ## Labs to start from

// Returns the id of a painting that has a spot 1.
pub fn painting_with_spot(client: TestClient) -> Text {
  id = add_painting(client, "Lemons")
  _ = mark_spot(client, id)
  id
}

// Returns the id of a painting with one spot. Its candidates are azurite (Cu), lead white (Pb),
// lead-tin yellow (Pb, Sn), orpiment (As, S) and vermilion (Hg, S).
pub fn small_study(sam: TestClient) -> Text {
  for pigment in palette() { _ = add_pigment(sam, pigment.name, pigment.elements) }
  painting_with_spot(sam)
}

pub data Lab { sam: TestClient, ann: TestClient, bo: TestClient, id: Text }

pub const paint = 1
pub const ground = 2

// Sam is a senior scientist, and Ann and Bo are analysts. Ann has marked spot 1 of a painting, and
// given it Paint over Ground.
pub fn layered_lab() -> Lab {
  (sam, ann, bo) = (senior("Sam"), analyst("Ann"), analyst("Bo"))
  _ = add_pigment(sam, "Lead white", [:lead])
  _ = add_pigment(sam, "Chalk", [:calcium])
  _ = add_pigment(sam, "Gypsum", [:calcium, :sulfur])
  _ = add_pigment(sam, "Azurite", [:copper])
  _ = add_pigment(sam, "Vermilion", [:mercury, :sulfur])
  id = add_painting(sam, "Lemons")
  _ = mark_spot(ann, id)
  expect add_layer(ann, id, "Paint") == paint
    and add_layer(ann, id, "Ground", under: paint) == ground
  Lab { sam, ann, bo, id }
}
