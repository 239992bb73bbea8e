import calls { Edit, Seen }
import server/access_test { Customer }
import server/request_search
import server/scenarios { TestClient, anonymous }
import server/two_worlds
import ../share/pigment { PigmentName }
import ../share/reasoning { reports_of }
import ../share/samples { pigment_of }
import ./findings { Revisions }
import ./layers
import ./main { play }
import ./people
import ./photos
import ./pigments
import ./spots
import ./helpers/accounts { analyst, invited, newcomer, senior, signed_in }
import ./helpers/lab {
  add_layer, add_painting, mark_spot, middle, painting_with_spot, set_photo, shown_id, tiny_png,
  upload_of,
}
import ./helpers/library { add_pigment, details_of }
import ./helpers/measurements { moving, newest, reporting, withdraw_newest }

// The whole lab shares its work, so this tests the roles. It finds each export by itself, and fails
// if anyone can use one that `set_up_users` says they can't.
test "each route refuses those whom it isn't for" with scenarios {
  set_time_limit(5m)
  access_test.run(play, set_up_users, [:shared("/*")])
}

// This plays a scene twice, changing only a secret, and fails if any route then sends an outsider
// something different.
test "an analyst can't tell what a colleague's email address is" with scenarios {
  set_time_limit(5m)
  two_worlds.run(play, worlds => {
    (admin, (bo, _)) = (signed_in("admin"), invited("bo"))
    _ = worlds.secretly_either(
      owner: admin,
      outsiders: [bo, anonymous()],
      () => admin.post_call(Server.people.invite("Ann", "ann@example.com", :analyst)),
      () => admin.post_call(Server.people.invite("Ann", "amy@example.com", :analyst)),
    )
    try_senior_writes(bo)
    try_senior_writes(anonymous())
  })
}

test "nobody outside the lab can tell what has been found" with scenarios {
  set_time_limit(5m)
  two_worlds.run(play, worlds => {
    (sam, nell) = (senior("sam"), newcomer("nell"))
    id = painting_with_spot(sam)
    _ = worlds.secretly_either(
      owner: sam,
      outsiders: [nell, anonymous()],
      () => sam.post_call(reporting(id, reports_of(found: [:titanium]))),
      () => sam.post_call(reporting(id, reports_of(absent: [:lead]))),
    )
    try_senior_writes(nell)
    try_senior_writes(anonymous())
  })
}

test "nobody outside the lab can tell whether a spot has any findings" with scenarios {
  set_time_limit(5m)
  two_worlds.run(play, worlds => {
    (sam, nell) = (senior("sam"), newcomer("nell"))
    id = painting_with_spot(sam)
    _ = worlds.secretly(
      owner: sam,
      outsiders: [nell, anonymous()],
      () => sam.post_call(reporting(id, reports_of(found: [:titanium]))),
    )
    try_senior_writes(nell)
    try_senior_writes(anonymous())
  })
}

// Sends the writes whose arguments `two_worlds` can't make up.
fn try_senior_writes(outsider: TestClient) {
  chalk = details_of("Chalk", [:calcium])
  _ = outsider.post_call(Server.photos.set("any", none, upload_of(tiny_png())))
  _ = outsider.post_call(Server.pigments.add(chalk))
  _ = outsider.post_call(Server.pigments.update("any", Edit.of(chalk, chalk)))
  _ = outsider.post_call(Server.pigments.remove(Seen.of(pigment_of("Chalk", [:calcium]))))
}

test "no request breaks a rule or panics" (seed: request_search.Seed) with scenarios {
  set_time_limit(5m)
  request_search.run(play, seed, set_up_users, requests: 200)
}

// Each lists what a role may use after `except`, so that a route that's added later is refused too.
const only_for_members = """
  /photos/* /paintings/:id/findings.csv
  /_calls/* except /_calls/account/me /_calls/account/join /_calls/account/sign_in
  /_calls/account/change_password /_calls/reset/* /_calls/session /_calls/sign_out
  """

const only_for_seniors = """
  /_calls/account/rename /_calls/example/* /_calls/people/* /_calls/paintings/* /_calls/photos/*
  /photos/:id/earlier/* /_calls/pigments/* except /_calls/pigments/list
  """

const only_for_admins = """
  /_calls/people/* except /_calls/people/list /_calls/people/invite /_calls/people/withdraw
  /_calls/people/let_in /_calls/people/rename /_calls/people/set_disabled
  """

// This is called for each of two users, on one server. If the test can't make an export work, it
// prints a line to add here.
fn set_up_users(name: Str) -> Customer {
  (ann, sam, admin) = (analyst(name), senior("senior-{name}"), signed_in("admin"))
  (leaver, leaver_id) = invited("left-{name}", :senior)
  admin.send(Server.people.set_disabled(leaver_id, true))
  signed_out = analyst("old-{name}")
  expect signed_out.post("/_calls/sign_out", "").status() == 204
  pigment_name = PigmentName.of("{name} white") else never
  correction =
    Edit.of(details_of(pigment_name, [:lead]), details_of(pigment_name, [:zinc, :sulfur]))
  _ = sam.send(Server.pigments.update(add_pigment(sam, pigment_name, [:lead]), correction))
  guest_id = sam.send(Server.people.invite("Guest", "guest-{name}@example.com", :analyst))
  _ = sam.send(Server.people.rename(guest_id, Edit.of("Guest", "Visitor")))
  sam.send(Server.people.withdraw(guest_id))
  painting_id = add_painting(sam, "Portrait of {name}")
  for _ in 1..=2 { set_photo(sam, painting_id, tiny_png()) }

  earlier = sam.send(Server.photos.earlier(painting_id))
  sam.send(Server.photos.put_back(painting_id, shown_id(sam, painting_id), earlier[0].id))
  ann.send(reporting(painting_id, reports_of(found: [:lead]), at: mark_spot(ann, painting_id)))
  ann.send(reporting(painting_id, reports_of(absent: [:tin]), instrument: :pixe))
  withdraw_newest(ann, painting_id)
  _ = ann.send(Server.spots.correct(painting_id, 1, Edit.of(middle("Sky"), middle("Cloud"))))
  paint = add_layer(ann, painting_id, "Paint")
  ground = add_layer(ann, painting_id, "Ground", under: paint)
  _ = ann.send(Server.layers.rename(painting_id, 1, ground, Edit.of("Ground", "Size")))
  ann.send(reporting(painting_id, reports_of(found: [:lead]), layer: paint, seen: Revisions {
    spot: 1,
  }))

  ann.send(reporting(painting_id, reports_of(found: [:zinc]), seen: Revisions { spot: 1 }))
  ann.send(moving(painting_id, newest(ann, painting_id), paint, seen: Revisions { spot: 1 }))
  _ = ann.send(Server.layers.rename(painting_id, 1, paint, Edit.of("Paint", "Glaze")))
  ann.send(Server.layers.remove(painting_id, 1, ground, Seen.of("Size")))
  _ = mark_spot(ann, painting_id)
  spare = mark_spot(ann, painting_id)
  _ = ann.send(Server.spots.correct(painting_id, spare, Edit.of(middle("Sky"), middle("Sea"))))
  ann.send(Server.spots.remove(painting_id, spare, Seen.of(middle("Sea"))))

  Customer {
    people: [copy admin, copy sam, copy ann],
    refused: [
      (signed_out, only_for_members),
      (leaver, only_for_members),
      (newcomer("new-{name}"), only_for_members),
      (ann, only_for_seniors),
      (sam, only_for_admins),
    ],
  }
}
