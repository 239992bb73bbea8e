// These start on the data in first_release/, which the first release's own server wrote.
// - Its people are the admin, Sam (a senior scientist), Ann and Bo (analysts), and Nell, who made
//   her own account and hasn't been let in. Bo has renamed himself "Ann".
// - Its library has Lead white (Pb), Titanium white (Ti) and Vermilion (Hg, S).
// - Its paintings are "Finished", which is archived, and "Unfinished". On each, Titanium white is
//   set aside, and Ann has found lead at spot 1.
import calls { Edit }
import test_tabs
import server/scenarios { TestClient, anonymous, checkpoint, kill, start }
import ./account { mailed_code, signed_in }
import ./archive { check_only_archive_keeps_vermilion }
import ./main { play_on }
import ./names { names }
import ./people { id_of }
import ./pigments { remove_pigment }
import ./reset
import ./studies

with scenarios

const journal_0: [u8] = embed "first_release/state.0"
const journal_1: [u8] = embed "first_release/state.1"
const journal_end: [u8] = embed "first_release/state.end"

fn play_upgraded(scene: fn()) {
  files: [(Str, [u8])] = [
    ("data/state.0", journal_0),
    ("data/state.1", journal_1),
    ("data/state.end", journal_end),
  ]
  play_on(files, scene)
}

// A scene hashes passwords more cheaply than a real server does, so they have to choose a new one.
fn returning(name: Str) -> TestClient {
  since = checkpoint()
  anonymous().send(Server.reset.send_link("{name}@example.com"))
  anonymous().send(Server.reset.set_password(mailed_code(name, since), "a-password"))
  signed_in(name)
}

test "a newcomer who made their own account can still be let in, or disabled" with test_tabs {
  play_upgraded(() => {
    (sam, nell) = (returning("sam"), returning("nell"))
    expect nell.send(Server.studies.list(false)) fails e and e.code == "newcomer"
    tab = sam.open_tab("/people")
    if each(true, false) {
      tab.click("Let in nell@example.com")
      expect nell.send(Server.studies.list(false)).size == 1
    } else {
      for target in ["Manage nell@example.com", "Disable"] { tab.click(target) }
      expect nell.send(Server.account.me()) fails e and e.kind is :signed_out
    }
  })
}

fn only_painting(member: TestClient, is_archived: Bool) -> Text {
  copy member.send(Server.studies.list(is_archived))[0].painting.id
}

test "a painting that was already archived is frozen as it stood at the upgrade" with test_tabs {
  play_upgraded(() => {
    sam = returning("sam")
    (finished, unfinished) = (only_painting(sam, true), only_painting(sam, false))
    check_only_archive_keeps_vermilion(sam, returning("bo"), finished, unfinished)

    // A later start doesn't freeze it afresh.
    remove_pigment(sam, "Titanium white")
    kill()
    start([])
    study = sam.send(Server.studies.one(finished))
    expect study.candidates.map(it => Text(it.name)) == ["Lead white", "Vermilion"]
    expect study.set_aside.map(it => Text(it.name)) == ["Titanium white"]
  })
}

test "people who already share a name still load, and can be renamed apart" {
  play_upgraded(() => {
    sam = returning("sam")
    expect names(sam) == ["Admin", "Ann", "Ann", "Nell", "Sam"]
    bo_id = id_of(sam, "bo")
    _ = sam.send(Server.people.rename(bo_id, Edit.of("Ann", "Ann")))
    expect sam.send(Server.people.rename(bo_id, Edit.of("Ann", "ANN"))) fails e
      and e.kind is :invalid
    _ = sam.send(Server.people.rename(bo_id, Edit.of("Ann", "Bo")))
    expect names(sam) == ["Admin", "Ann", "Bo", "Nell", "Sam"]
  })
}
