import codec
import test_tabs { BrowserTab, becomes_true, css }
import server/scenarios { TestClient, anonymous, kill, start, wait }
import ./main { play }
import ./helpers/accounts { analyst, newcomer, senior, signed_in }
import ./helpers/lab { add_painting, set_photo, shown_id, tiny_png, upload_of }
import ./helpers/overlap { Lags, at_once }

with scenarios

// A GIF of one pixel.
fn tiny_gif() -> List<u8> {
  codec.from_base64("R0lGODlhAQABAIAAAAAAAP///yH5BAEAAAAALAAAAAABAAEAAAIBRAA7") else never
}

test "only the lab's people can fetch a photograph" {
  play(() => {
    sam = senior("sam")
    id = add_painting(sam, "Lemons")
    set_photo(sam, id, tiny_png())
    expect analyst("ann").get("/photos/{id}").status() == 200
    expect newcomer("nell").get("/photos/{id}").status() == 403
    expect anonymous().get("/photos/{id}").status() == 401
  })
}

test "a file that isn't a picture is refused, and a new picture replaces the old" with test_tabs {
  play(() => {
    sam = senior("sam")
    id = add_painting(sam, "Lemons")
    tab = sam.open_tab("/paintings/{id}")
    tab.add_file("notes.png", "image/png", "not a picture")
    tab.add_file("a.png", "image/png", tiny_png())
    tab.drop_files(css(".drop-zone"), ["notes.png"])
    expect tab.has_text(css("body"), "Choose a JPEG, PNG or WebP picture.")
    expect set_photo(sam, id, "not a picture") fails e
      and e.message == "Choose a JPEG, PNG or WebP picture."

    tab.drop_files(css(".drop-zone"), ["a.png"])
    first = tab.attribute(css("img.photo"), "src")
    tab.drop_files(css(".drop-zone"), ["a.png"])
    tab.click("Replace")
    expect first is not none and tab.attribute(css("img.photo"), "src") != first
  })
}

test "a photograph can be 15 MB, and not a byte more" with test_tabs {
  set_time_limit(5m)
  play(() => {
    sam = senior("Sam")
    id = add_painting(sam, "Lemons")
    tab = sam.open_tab("/paintings/{id}")
    largest = concat([tiny_png(), List.filled(15_000_000 - tiny_png().size, u8(0))])
    tab.add_file("over.png", "image/png", concat([largest, "!"]))
    tab.drop_files(css(".drop-zone"), ["over.png"])
    expect becomes_true(20s, () => tab.has_text(css("main"), "A file can be up to 15 MB."))
    expect shown_id(sam, id) is none

    tab.add_file("largest.png", "image/png", largest)
    tab.drop_files(css(".drop-zone"), ["largest.png"])
    expect becomes_true(1m, () => shown_id(sam, id) is not none)
    expect sam.get("/photos/{id}").bytes().size == 15_000_000
  })
}

fn offer(tab: BrowserTab, name: Str, is_dropped: Bool) {
  if is_dropped {
    tab.drop_files(css(".drop-zone"), [name])
  } else {
    tab.type(css("input[type=file]"), name)
  }
}

test "a file that the browser can't draw doesn't take the photograph's place" with test_tabs {
  set_time_limit(5m)
  play(() => {
    sam = senior("sam")
    id = add_painting(sam, "Lemons")
    set_photo(sam, id, tiny_png())
    tab = sam.open_tab("/paintings/{id}")
    tab.add_file("broken.png", "image/png", tiny_png()[..each(0, 8, 20, 33, 45)])
    offer(tab, "broken.png", each(true, false))
    wait(5s)
    expect tab.has_text(css(".alert.danger"), "broken.png can't be drawn")
      and tab.count(css("dialog")) == 0
    expect sam.get("/photos/{id}").bytes() == tiny_png()
  })
}

// Returns the files themselves, in the order that they're listed.
fn earlier_files(staff: TestClient, id: Str) -> List<List<u8>> {
  listed = staff.send(Server.photos.earlier(id))
  listed.map(photo => staff.get("/photos/{id}/earlier/{photo.id}").bytes())
}

test "a photograph is replaced only if that's confirmed, and can be put back" with test_tabs {
  set_time_limit(2m)
  play(() => {
    sam = senior("sam")
    id = add_painting(sam, "Lemons")
    set_photo(sam, id, tiny_png())
    tab = sam.open_tab("/paintings/{id}")
    tab.add_file("b.gif", "image/gif", tiny_gif())
    is_dropped = each(true, false)
    offer(tab, "b.gif", is_dropped)
    tab.click("Cancel")
    expect sam.get("/photos/{id}").bytes() == tiny_png()
      and not tab.is_visible("Earlier photographs")
    offer(tab, "b.gif", is_dropped)
    tab.click("Replace")
    expect sam.get("/photos/{id}").bytes() == tiny_gif()

    wait(3h, jumps: 10)  // By now, a file that no row had would have been removed.
    kill()
    start([])
    tab.reload()
    replaced = tab.attribute(css("img.photo"), "src")
    tab.click("Earlier photographs")
    expect sam.get(tab.attribute(css(".earlier img"), "src") else never).bytes() == tiny_png()
    for target in ["Put back a.png", "Replace"] { tab.click(target) }
    expect tab.count(css("dialog")) == 0 and tab.attribute(css("img.photo"), "src") != replaced
    expect sam.get("/photos/{id}").bytes() == tiny_png() and earlier_files(sam, id) == [tiny_gif()]
    tab.click("Earlier photographs")
    expect tab.texts(css(".earlier small")) == ["b.gif"]
  })
}

test "of two first photographs on their way at once, the later to arrive is refused"
    with test_tabs {
  play(() => {
    sam = senior("sam")
    id = add_painting(sam, "Lemons")
    tab = sam.open_tab("/paintings/{id}")
    tab.add_file("a.png", "image/png", tiny_png())
    tab.add_file("b.gif", "image/gif", tiny_gif())
    (first_delay, winner, loser) = each((5s, tiny_png(), "b.gif"), (15s, tiny_gif(), "a.png"))
    for (name, delay) in [("a.png", first_delay), ("b.gif", 10s)] {
      tab.set_network(:late_request(delay), only: "photos/set")
      tab.drop_files(css(".drop-zone"), [name])
    }

    wait(20s)
    expect photographs(sam, id) == (winner, [])
    expect tab.has_text(css("main"), "{loser} wasn't saved, because {overtaken}.")
  })
}

test "only a senior scientist sees an earlier photograph, or puts it back" {
  play(() => {
    (sam, ann) = (senior("sam"), analyst("ann"))
    (id, other_id) = (add_painting(sam, "Lemons"), add_painting(sam, "Harbor"))
    for bytes in [tiny_png(), tiny_gif()] { set_photo(sam, id, bytes) }
    photo_id = copy sam.send(Server.photos.earlier(id))[0].id
    address = "/photos/{id}/earlier/{photo_id}"
    expect ann.get(address).status() == 403 and newcomer("nell").get(address).status() == 403
    expect anonymous().get(address).status() == 401
    expect ann.send(Server.photos.earlier(id)) fails e and e.kind is :forbidden
    expect ann.send(Server.photos.put_back(id, shown_id(sam, id), photo_id)) fails e
      and e.kind is :forbidden
    expect sam.send(Server.photos.put_back(other_id, none, photo_id)) fails e
      and e.kind is :not_found
  })
}

test "of three that would replace one photograph at once, just one does" (lags: Lags) {
  set_time_limit(2m)
  play(() => {
    (sam, sue) = (senior("sam"), senior("sue"))
    id = add_painting(sam, "Lemons")
    files = List.filled_by(4, i => concat([tiny_png(), "{i}"]))
    for bytes in files[..2] { set_photo(sam, id, bytes) }
    (first_id, shown) = (copy sam.send(Server.photos.earlier(id))[0].id, shown_id(sam, id))
    replies = at_once(3, lags, i => match i {
      0 => sam.post_call(Server.photos.put_back(id, shown, first_id))
      else => sue.post_call(Server.photos.set(id, shown, upload_of(files[i + 1])))
    })

    expect replies.map(reply => reply.status()).sorted() == [200, 400, 400]
    expect photographs(sam, id)
      == match replies.find_where(reply => reply.status() == 200) else never {
        0 => (copy files[0], [copy files[1]])
        winner => (copy files[winner + 1], files[..2].reversed())
      }
  })
}

// ## One photograph overtaken by another

// Returns a picture that differs for each name.
fn picture(name: Str) -> List<u8> { concat([tiny_png(), name]) }

// Returns a tab on the painting, on a device that has each of these files.
fn open_with_files(staff: TestClient, id: Str, names: [Str]) -> BrowserTab {
  tab = staff.open_tab("/paintings/{id}")
  for name in names { tab.add_file(name, "image/png", picture(name)) }
  tab
}

// Chooses the file, and agrees if it's asked about.
fn give(tab: BrowserTab, name: Str) {
  offer(tab, name, false)
  if tab.count(css("dialog")) > 0 { tab.click("Replace") }
}

const overtaken = "the painting has been given another photograph since you chose it"

test "a slow upload doesn't replace the photograph that was chosen after it" with test_tabs {
  set_time_limit(2m)
  play(() => {
    sam = senior("sam")
    id = add_painting(sam, "Lemons")
    tab = open_with_files(sam, id, ["a.png", "b.png", "c.png"])
    give(tab, "a.png")
    tab.set_network(:late_request(10s), only: "photos/set")
    for name in ["b.png", "c.png"] { give(tab, name) }
    wait(20s)
    expect sam.get("/photos/{id}").bytes() == picture("c.png")
    expect earlier_files(sam, id) == [picture("a.png")]
    expect tab.has_text(css("main"), "b.png wasn't saved, because {overtaken}.")
  })
}

test "a first photograph doesn't replace one that a colleague has added meanwhile" with test_tabs {
  set_time_limit(2m)
  play(() => {
    sam = senior("sam")
    id = add_painting(sam, "Lemons")
    tab = open_with_files(sam, id, ["b.png"])
    tab.set_network(:late_request(10s), only: "photos/set")
    give(tab, "b.png")
    give(open_with_files(signed_in("admin"), id, ["d.png"]), "d.png")
    wait(20s)
    expect sam.get("/photos/{id}").bytes() == picture("d.png") and earlier_files(sam, id).is_empty()
    expect tab.has_text(css("main"), "b.png wasn't saved, because {overtaken}.")

    offer(tab, "b.png", false)
    tab.click("Replace")
    expect sam.get("/photos/{id}").bytes() == picture("b.png")
    expect earlier_files(sam, id) == [picture("d.png")] and not tab.screen().contains(overtaken)
  })
}

// Every way of giving a painting a photograph. Add a case for each new one.
type Way = first | replacement | put_back

// What a colleague does. Putting the present photograph back counts as giving another.
type Rival = nothing | uploads | puts_back | uploads_and_undoes_it

// When they do it.
type Meanwhile = while_it_is_sent | while_it_asks | unseen_by_the_page

fn put_back_by_form(tab: BrowserTab, name: Str) {
  for target in ["Earlier photographs", "Put back {name}", "Replace"] { tab.click(target) }
}

fn photographs(staff: TestClient, id: Str) -> (List<u8>, List<List<u8>>) {
  (staff.get("/photos/{id}").bytes(), earlier_files(staff, id))
}

test "no photograph is replaced unless somebody agreed to replace that very one" with test_tabs {
  set_time_limit(5m)
  (way, rival, meanwhile) = (each(Way.all), each(Rival.all), each(Meanwhile.all))

  // Nothing is asked about a first photograph, and there's then nothing to put back.
  if way is :first and (meanwhile is :while_it_asks or rival is not :nothing | :uploads) { return }
  if rival is :nothing and meanwhile is not :while_it_is_sent { return }
  play(() => {
    (sam, admin) = (senior("sam"), signed_in("admin"))
    id = add_painting(sam, "Lemons")
    other = open_with_files(admin, id, ["mine.png", "old.png", "shown.png", "rival.png"])
    if way is not :first {
      for name in ["old.png", "shown.png"] { give(other, name) }
    }

    if way is :put_back {
      give(other, "mine.png")
      put_back_by_form(other, "shown.png")
    }

    tab = open_with_files(sam, id, ["mine.png"])
    if meanwhile is :unseen_by_the_page {
      tab.set_network(:offline)
      interfere(other, rival)
    }

    if meanwhile is :while_it_is_sent { tab.set_network(:late_request(10s)) }

    var theirs = photographs(admin, id)
    if way is :put_back {
      for target in ["Earlier photographs", "Put back mine.png"] { tab.click(target) }
    } else {
      offer(tab, "mine.png", false)
    }

    if meanwhile is :while_it_asks {
      interfere(other, rival)
      wait(15s)
      theirs = photographs(admin, id)
    }

    if way is not :first { tab.click("Replace") }
    if meanwhile is :while_it_is_sent {
      interfere(other, rival)
      theirs = photographs(admin, id)
    }

    if meanwhile is :unseen_by_the_page { tab.set_network(:ok) }
    if rival is not :nothing {
      expect becomes_true(20s, () => tab.screen().contains(overtaken))
    }

    wait(20s)
    if rival is :nothing {
      expect photographs(admin, id).0 == picture("mine.png")
    } else {
      expect photographs(admin, id) == theirs
    }
  })
}

fn interfere(tab: BrowserTab, rival: Rival) {
  if rival is :uploads | :uploads_and_undoes_it { give(tab, "rival.png") }
  if rival is :puts_back { put_back_by_form(tab, "old.png") }
  if rival is :uploads_and_undoes_it { put_back_by_form(tab, "shown.png") }
}

test "an upload whose reply is lost isn't taken for its own rival" with test_tabs {
  set_time_limit(2m)
  play(() => {
    sam = senior("sam")
    id = add_painting(sam, "Lemons")
    tab = open_with_files(sam, id, ["a.png", "b.png"])
    give(tab, "a.png")
    tab.set_network(:lost_reply(1), only: "photos/set")
    give(tab, "b.png")
    wait(40s)
    expect photographs(sam, id) == (picture("b.png"), [picture("a.png")])
    expect not tab.screen().contains("wasn't saved")
  })
}

test "the sender is told of a refusal, even if they've gone on to another screen" with test_tabs {
  set_time_limit(2m)
  play(() => {
    sam = senior("sam")
    id = add_painting(sam, "Lemons")
    tab = open_with_files(sam, id, ["b.png"])
    tab.set_network(:late_request(10s), only: "photos/set")
    give(tab, "b.png")
    tab.click(css("nav a", text: "Pigments"))
    set_photo(signed_in("admin"), id, picture("d.png"))
    expect becomes_true(20s, () => tab.screen().contains(overtaken))
    expect photographs(sam, id) == (picture("d.png"), [])
  })
}
