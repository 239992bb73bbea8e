import codec
import test_tabs { css }
import server/scenarios { anonymous, wait }
import ./account { joined }
import ./main { play }
import ./paintings { add_painting }
import ./people { analyst, senior }

with scenarios

// A PNG of one pixel.
pub fn tiny_png() -> List<u8> {
  codec.from_base64(
    "iVBORw0KGgoAAAANSUhEUgAAAAEAAAABCAYAAAAfFcSJAAAADUlEQVR42mNk+M9QDwADhgGAWjR9awAAAABJRU5ErkJggg=="
  ) else never
}

pub fn upload_of(bytes: [u8]) -> calls.Upload<15_000_000> {
  calls.Upload { client_file_name: "a.png", client_content_type: "image/png", bytes }
}

test "only the lab's people can fetch a photograph" {
  play(() => {
    sam = senior("sam")
    id = add_painting(sam, "Lemons")
    sam.send(Server.photos.set(id, upload_of(tiny_png())))
    expect analyst("ann").get("/photos/{id}").status() == 200
    expect joined("nell").get("/photos/{id}").status() == 403
    expect anonymous().get("/photos/{id}").status() == 401
  })
}

test "a file that isn't a picture is refused, and a new picture replaces the old" with test_tabs {
  play(() => {
    sam = senior("sam")
    tab = sam.open_tab("/paintings/{add_painting(sam, "Lemons")}")
    tab.add_file("notes.png", "image/png", "not a picture")
    tab.add_file("a.png", "image/png", tiny_png())
    tab.drop_files(css(".drop-zone"), ["notes.png"])
    expect tab.has_text(css("body"), "Choose a JPEG, PNG or WebP picture.")

    tab.drop_files(css(".drop-zone"), ["a.png"])
    first = tab.attribute(css("img.photo"), "src")
    tab.drop_files(css(".drop-zone"), ["a.png"])
    expect first is not none and tab.attribute(css("img.photo"), "src") != first
  })
}

test "a file that the browser can't draw doesn't take the photograph's place" with test_tabs {
  play(() => {
    sam = senior("sam")
    id = add_painting(sam, "Lemons")
    sam.send(Server.photos.set(id, upload_of(tiny_png())))
    tab = sam.open_tab("/paintings/{id}")
    tab.add_file("broken.png", "image/png", tiny_png()[..20])
    tab.drop_files(css(".drop-zone"), ["broken.png"])
    wait(5s)
    expect sam.get("/photos/{id}").bytes() == tiny_png()
  })
}
