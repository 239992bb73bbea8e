import test_tabs { becomes_true, css, open_tab }
import server/scenarios { anonymous, checkpoint, kill, start, wait }
import ../share/reasoning { reports_of }
import ../share/strata { observed_in }
import ./main { play }
import ./reset
import ./helpers/accounts {
  analyst, id_of, invited, mailed_code, newcomer, senior, sign_in_by_form, signed_in,
}
import ./helpers/lab { Lab, ground, layered_lab, paint, painting_with_spot }
import ./helpers/measurements { reporting, sheet, standing }
import ./helpers/screen { move_to, shown }

with scenarios

test "an admin invites a senior scientist, demotes them, and disables them" with test_tabs {
  play(() => {
    (office, since) = (signed_in("admin").open_tab("/account"), checkpoint())
    office.click("People")
    office.click("Invite someone")
    office.type("Their name", "ann")
    office.type("Their email", "ann@example.com")
    office.type("Their role", "senior")
    office.click("Invite")
    anonymous().send(Server.reset.set_password(mailed_code("ann", since), "a-password"))

    ann = signed_in("ann")
    expect ann.send(Server.people.list()).size == 2
    office.click("Manage ann@example.com")
    office.click("Make analyst")
    expect ann.send(Server.people.list()) fails e and e.kind is :forbidden
    office.click("Manage ann@example.com")
    office.click("Disable")
    expect ann.send(Server.people.list()) fails e and e.kind is :signed_out
  })
}

test "senior scientists can't give a higher role, or change their equals or an admin" {
  play(() => {
    ((ann, _), _) = (invited("ann", :senior), invited("bo", :senior))
    inviting = Server.people.invite("cy", "cy@example.com", :senior)
    expect ann.send(inviting) fails e and e.kind is :forbidden
    for person in ann.send(Server.people.list()) {
      expect ann.send(Server.people.set_disabled(person.id, true)) fails e and e.kind is :forbidden
    }
  })
}

test "an admin can disable another, even the first, but not themselves" {
  play(() => {
    ((ann, ann_id), first) = (invited("ann", :admin), signed_in("admin"))
    ann.send(Server.people.set_disabled(id_of(ann, "admin"), true))
    expect first.send(Server.people.list()) fails e and e.kind is :signed_out
    expect ann.send(Server.people.set_disabled(ann_id, true)) fails e and e.kind is :forbidden
  })
}

test "a disabled analyst's findings still count, and are theirs to move once they're enabled"
    with test_tabs {
  set_time_limit(2m)
  play(() => {
    Lab { sam, bo, id, .. } = layered_lab()
    lead = reports_of(found: [:lead])
    bo.send(reporting(id, lead, layer: paint))
    office = sam.open_tab("/people")
    for target in ["Manage bo@example.com", "Disable"] { office.click(target) }
    tab = open_tab("/paintings/{id}/spots/1", browser: "Bo's phone")
    sign_in_by_form(tab, "bo", "a-password")
    expect tab.is_visible("That account has been disabled.")
    expect shown(sam.open_tab("/paintings/{id}/spots/1"), "Paint").marked == ["Lead white"]

    for target in ["Manage bo@example.com", "Enable"] { office.click(target) }
    expect bo.send(Server.account.me()) fails e and e.kind is :signed_out
    sign_in_by_form(tab, "bo", "a-password")
    expect tab.has_text(css(".account-menu"), "Analyst")
    move_to(tab, "Ground")
    expect standing(sam, id) == observed_in(ground, lead)
  })
}

test "a newcomer waits, and sees the lab once they're let in" with test_tabs {
  play(() => {
    tab = newcomer("nell").open_tab("/")
    expect tab.is_visible("You're nearly in") and tab.count(css("nav a")) == 0
    senior("sam").open_tab("/people").click("Let in nell@example.com")
    expect becomes_true(20s, () => not tab.is_visible("You're nearly in"))
    expect tab.texts(css("nav a")) == ["Paintings", "Pigments"]
  })
}

// The request search can't follow a code that's sent by mail, so this takes its place. Each link
// has to work just while it's the newest one for an account that's still wanted, and only once.
type AccountStep = invite | withdraw | ask_for_link | use_newest_link | use_oldest_link | restart
type AccountSteps = List<AccountStep> where it.size <= 8
type Progress = unknown | invited | accepted

test "an invitation and its links agree with a plain model" (steps: AccountSteps) {
  set_time_limit(2m)
  play(() => {
    admin = signed_in("admin")
    var progress = Progress.unknown, id = "nobody", password = "never-chosen"
    var codes = List<Text>(), live_code: Text? = none
    for turn, step in [AccountStep.invite] + steps {
      since = checkpoint()
      match step {
        :invite => {
          inviting = Server.people.invite("Ann", "ann@example.com", :analyst)
          if progress is :accepted {
            expect admin.post_call(inviting).status() == 409
            continue
          }

          id = admin.send(inviting)
          progress = :invited
          live_code = mailed_code("ann", since)
          codes.push(mailed_code("ann", since))
        }
        :withdraw => {
          status = admin.post_call(Server.people.withdraw(id)).status()
          expect status == match progress {
            :unknown => 404
            :invited => 200
            :accepted => 409
          }

          if progress is :invited {
            progress = :unknown
            live_code = none
          }
        }
        :ask_for_link => if progress is :accepted {
          anonymous().send(Server.reset.send_link("ann@example.com"))
          live_code = mailed_code("ann", since)
          codes.push(mailed_code("ann", since))
          wait(20m)
        }
        :use_newest_link | :use_oldest_link => {
          code = copy codes[if step is :use_oldest_link { 0 } else { codes.size - 1 }]
          status =
            anonymous().post_call(Server.reset.set_password(code, "lead and tin {turn}")).status()
          expect status == if live_code == code { 200 } else { 400 }
          if live_code == code {
            progress = :accepted
            password = "lead and tin {turn}"
            live_code = none
          }
        }
        :restart => {
          kill()
          start([])
        }
      }

      listed = admin.send(Server.people.list()).first_where(person => person.id == id)
      expect listed?.is_invited == match progress {
        :unknown => none
        :invited => some(true)
        :accepted => some(false)
      }

      expect listed is none or (listed?.name == "Ann" and listed?.role == :analyst)
    }

    signing_in = anonymous().post_call(Server.account.sign_in("ann@example.com", password))
    expect (signing_in.status() == 200) == (progress is :accepted)
  })
}

test "letting someone in from an old screen doesn't demote them" {
  play(() => {
    (sam, sam_id) = invited("sam", :senior)
    signed_in("admin").send(Server.people.let_in(sam_id))
    expect sam.send(Server.account.me()).role is :senior
  })
}

// ## Who sets the names that findings are credited to

test "an analyst can't take a colleague's name" {
  play(() => {
    (_, bo) = (analyst("Ann"), analyst("Bo"))
    expect bo.send(Server.account.rename(Edit.of("Bo", "Ann"))) fails e and e.kind is :forbidden
  })
}

test "neither an analyst nor a newcomer renames themselves at all" with test_tabs {
  play(() => {
    bo = if each(true, false) { analyst("Bo") } else { newcomer("Bo") }
    expect bo.send(Server.account.rename(Edit.of("Bo", "Robert"))) fails e and e.kind is :forbidden
    tab = bo.open_tab("/account")
    expect tab.has_text(css("main"), "Your name in the lab is Bo.")
    expect not tab.is_visible("Change name")
  })
}

test "a senior scientist renames an analyst, whose findings then show the new name" with test_tabs {
  play(() => {
    (sam, _, bo) = (senior("Sam"), analyst("Ann"), analyst("Bo"))
    id = painting_with_spot(sam)
    bo.send(reporting(id, reports_of(found: [:lead])))
    tab = sam.open_tab("/people")
    for target in ["Manage bo@example.com", "Rename"] { tab.click(target) }
    tab.type("Their name", " ANN ")
    tab.click("Save")
    expect tab.has_text(css("dialog"), "Another account is already named Ann.")
    tab.type("Their name", "Robert")
    tab.click("Save")
    expect tab.count(css("dialog")) == 0

    tab.visit("/paintings/{id}/spots/1")
    expect tab.texts(css(".measurement strong")) == ["Robert"]
    expect sheet(sam, id)[1][4..6] == ["XRF", "Robert"]
  })
}

test "a senior scientist names themselves and those below them, and an admin names anyone" {
  (rank, other_rank): (Role, Role) = (each(:analyst, :senior, :admin), each(Role.all))
  play(() => {
    ((sam, sam_id), (_, bo_id)) = (invited("Sam", rank), invited("Bo", other_rank))
    own = sam.post_call(Server.people.rename(sam_id, Edit.of("Sam", "Samuel")))
    expect own.status() == if rank is :analyst { 403 } else { 200 }

    may_rename = rank is :admin or (rank is :senior and other_rank is :newcomer | :analyst)
    other = sam.post_call(Server.people.rename(bo_id, Edit.of("Bo", "Robert")))
    expect other.status() == if may_rename { 200 } else { 403 }
  })
}
