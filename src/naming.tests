// Every way of naming something refuses a twin or a blank.
import calls { Edit }
import test_tabs
import server/scenarios { anonymous, checkpoint, kill, start, wait }
import ../share/pigment { PigmentName }
import ../share/reasoning { reports_of }
import ./account { UserName }
import ./layers { NewLayer }
import ./main { play }
import ./paintings
import ./people
import ./pigments
import ./reset
import ./spots
import ./state { Description, LayerName, Title }
import ./studies
import ./helpers/accounts { account_names, id_of, invited, mailed_code, senior, signed_in }
import ./helpers/lab { Lab, add_layer, label_of, layered_lab, middle, paint, painting_with_spot }
import ./helpers/library { Slip, add_pigment, details_of, pigment_named, rename_pigment, with_slip }
import ./helpers/measurements { reporting }
import ./helpers/overlap { Lags, at_once }
import ./helpers/screen { shown }

with scenarios

// Ann-Sofie Hall has something for each slip to get wrong.
type Account = active | disabled | invited

test "nobody is given a name that reads like another account's, however it's typed" {
  set_time_limit(2m)
  kind = each(Account.all)
  play(() => {
    (sam, (_, bo_id)) = (senior("Sam"), invited("Bo"))
    since = checkpoint()
    ann_id = sam.send(Server.people.invite("Ann-Sofie Hall", "ann@example.com", :analyst))
    code = mailed_code("ann", since)
    if kind is not :invited {
      anonymous().send(Server.reset.set_password(code, "a-password"))
    }

    if kind is :disabled { sam.send(Server.people.set_disabled(ann_id, true)) }

    for slip in Slip.all {
      name = UserName.of(with_slip("Ann-Sofie Hall", slip)) else never
      replies = [
        sam.post_call(Server.account.rename(Edit.of("Sam", name))),
        sam.post_call(Server.people.rename(bo_id, Edit.of("Bo", name))),
        sam.post_call(Server.people.invite(name, "cy@example.com", :analyst)),
      ]
      expect replies.all(it => it.contains("Another account is already named Ann-Sofie Hall."))
    }

    wait(1m)
    expect since.outgoing_calls("MAIL").size == 1
    expect account_names(sam) == ["Admin", "Ann-Sofie Hall", "Bo", "Sam"]
  })
}

test "an invitation can be sent again under its own name, which canceling it frees" {
  play(() => {
    sam = senior("Sam")
    var codes = Set<Text>()
    for name in ["Cy", "Cy", "CY"] {
      since = checkpoint()
      _ = sam.send(Server.people.invite(UserName.of(name) else never, "cy@example.com", :analyst))
      codes.add(mailed_code("cy", since))
    }

    expect codes.size == 3
    sam.send(Server.people.withdraw(id_of(sam, "cy")))
    _ = sam.send(Server.people.invite("Cy", "cyril@example.com", :analyst))
    expect account_names(sam) == ["Admin", "Cy", "Sam"]
  })
}

test "if three people are given one name at once, just one gets it" (lags: Lags) {
  set_time_limit(2m)
  play(() => {
    (admin, sam, (_, bo_id)) = (signed_in("admin"), senior("Sam"), invited("Bo"))
    replies = at_once(3, lags, i => match i {
      0 => sam.post_call(Server.account.rename(Edit.of("Sam", "Robin")))
      1 => admin.post_call(Server.people.rename(bo_id, Edit.of("Bo", "robin")))
      else => admin.post_call(Server.people.invite("ROBIN", "robin@example.com", :analyst))
    })

    expect replies.map(reply => reply.status()).sorted() == [200, 400, 400]
  })
}

test "each new ADMIN_EMAIL adds an admin, under a name that's free" {
  play(() => {
    _ = signed_in("admin").send(Server.people.invite("admin  2", "bo@example.com", :analyst))
    for name in ["second", "third", "third"] {
      kill()
      start(["ADMIN_EMAIL={name}@example.com"])
      expect signed_in(name).send(Server.account.me()).role is :admin
    }

    expect account_names(signed_in("third")) == ["Admin", "Admin 3", "Admin 4", "admin  2"]
  })
}

// ## Names that look the same

test "a curly apostrophe, a minus sign or a lone soft hyphen doesn't make a new name"
    with test_tabs {
  set_time_limit(2m)
  play(() => {
    Lab { sam, ann, bo, id } = layered_lab()
    _ = add_pigment(sam, "Scheele's green", [:copper, :arsenic])
    _ = add_pigment(sam, "Lead-tin yellow", [:lead, :tin])
    bo.send(reporting(id, reports_of(found: [:arsenic])))
    expect add_pigment(sam, "Scheele\u{2019}s green", [:copper, :arsenic]) fails e
      and e.message == "Scheele's green is already in the library."
    expect rename_pigment(sam, "Azurite", "SCHEELE\u{b4}S GREEN") fails e
      and e.message == "Scheele's green is already in the library."
    expect add_pigment(sam, "Lead\u{2212}tin yellow", [:lead, :tin]) fails e
      and e.message == "Lead-tin yellow is already in the library."
    expect add_pigment(sam, "\u{ad}", [:arsenic]) fails e and e.message == "Enter a name."
    expect shown(bo.open_tab("/paintings/{id}/spots/1"), "Whole spot").marked == ["Scheele's green"]

    _ = sam.send(Server.people.invite("Jo O'Neil", "jo@example.com", :analyst))
    expect sam.send(Server.people.invite("Jo O\u{2019}Neil", "jo2@example.com", :analyst)) fails e
      and e.message == "Another account is already named Jo O'Neil."
    _ = add_layer(ann, id, "Artist's varnish")
    expect add_layer(ann, id, "Artist\u{2019}s varnish") fails e
      and e.message == "This spot already has a layer named “Artist's varnish”."
  })
}

// Every way of giving something a name. Add a case for each new one.
type Naming = new_pigment | pigment | invitation | colleague | oneself | new_layer | layer

// Gives the name to something new, or to what has `was`. Returns whether that was accepted.
fn is_accepted(lab: Lab, naming: Naming, was: Str, name: Str) -> Bool {
  if name.is_blank() { return false }  // The types refuse it, so it can't be sent.
  Lab { sam, id, .. } = lab
  (before, after) = (UserName.of(was) else never, UserName.of(name) else never)
  (old_layer, new_layer) = (LayerName.of(was) else never, LayerName.of(name) else never)
  details = details_of(PigmentName.of(name) else never, [:copper])
  reply = match naming {
    :new_pigment => sam.post_call(Server.pigments.add(details))
    :pigment => {
      pigment_id = pigment_named(sam, was).id
      sam.post_call(
        Server.pigments.update(
          pigment_id,
          Edit.of(details_of(PigmentName.of(was) else never, [:copper]), details),
        )
      )
    }
    :invitation => sam.post_call(
      Server.people.invite(after, "new{account_names(sam).size}@example.com", :analyst)
    )
    :colleague => sam.post_call(Server.people.rename(id_of(sam, "bo"), Edit.of(before, after)))
    :oneself => sam.post_call(Server.account.rename(Edit.of(before, after)))
    :new_layer => sam.post_call(Server.layers.add(id, 1, NewLayer { name: new_layer, under: none }))
    :layer => sam.post_call(Server.layers.rename(id, 1, paint, Edit.of(old_layer, new_layer)))
  }

  expect reply.status() is 200 | 400
  reply.status() == 200
}

table first_name(naming: Naming) -> Str {
  :pigment   => "Azurite"
  :colleague => "Bo"
  :layer     => "Paint"
  else       => "Sam"
}

table adding(naming: Naming) -> Naming {
  :new_pigment or :pigment              => :new_pigment
  :invitation or :colleague or :oneself => :invitation
  :new_layer or :layer                  => :new_layer
}

// The characters in each look the same. Some are the others' full-width or raised forms.
const lookalikes: List<Text> = [
  "'\u{2019}\u{2018}\u{2bc}\u{b4}`\u{ff07}\u{ff40}\u{1ffd}",
  "\"\u{201c}\u{201d}\u{201e}\u{201f}\u{ff02}",
  "-\u{2010}\u{2011}\u{2013}\u{2014}\u{2212}\u{207b}",
]

const invisible: List<Text> = [
  "\u{ad}",
  "\u{200b}",
  " \u{2060} \u{feff}",
  "\u{3164}",
  "\u{fe0f}",
  "\u{202e}",
  "\u{2800}",
  "\u{1}",
]

test "nothing is given a name that looks like another's, or like none" {
  set_time_limit(2m)
  naming = each(Naming.all)
  play(() => {
    (lab, was) = (layered_lab(), first_name(naming))
    for group in lookalikes {
      variants = group.chars.list().map(character => "O{character}Neil")
      expect is_accepted(lab, adding(naming), was, variants[1])
      for twin in variants { expect not is_accepted(lab, naming, was, twin) }
    }

    for blank in invisible { expect not is_accepted(lab, naming, was, blank) }

    // Letters of different alphabets still differ. This has a Cyrillic е.
    expect is_accepted(lab, naming, was, "O'N\u{435}il")
  })
}

test "a painting's title and a spot's description have something visible too" {
  blank = each(invisible.filter(it => not it.is_blank()))
  play(() => {
    sam = senior("Sam")
    id = painting_with_spot(sam)
    (label, spot) = (label_of(Title.of(blank) else never), middle(Description.of(blank) else never))
    replies = [
      sam.post_call(Server.paintings.add(label)),
      sam.post_call(
        Server.paintings.relabel(
          id,
          Edit.of(sam.send(Server.studies.one(id)).painting.label, label),
        )
      ),
      sam.post_call(Server.spots.mark(id, spot)),
      sam.post_call(Server.spots.correct(id, 1, Edit.of(middle("Sky"), spot))),
    ]
    expect replies.all(reply => reply.status() == 400 and reply.contains("Enter a"))
  })
}
