import test_tabs { becomes_true, css, open_tab }
import server/scenarios { anonymous, checkpoint, wait }
import ../share/reasoning { reports_of }
import ../share/strata { observed_in }
import ./main { play }
import ./helpers/accounts { invited, newcomer, sign_in_by_form, signed_in }
import ./helpers/lab { Lab, layered_lab, paint }
import ./helpers/measurements { standing }
import ./helpers/screen { outcome_shown }

test "signing in takes the right password, which its owner can change" with scenarios, test_tabs {
  play(() => {
    (_, tab) = (newcomer("ann"), open_tab("/"))
    sign_in_by_form(tab, "ann", "a-wrong-one")
    expect tab.is_visible("Those details don't match an account.")
    sign_in_by_form(tab, "ann", "a-password")
    tab.visit("/account")
    tab.type("Current password", "a-password")
    tab.type("New password", "another-password")
    tab.click("Change password")
    expect tab.is_visible("Your password has been changed.")
  })
}

test "a new password hides the lab's work on another device, which keeps an unsent measurement"
    with scenarios, test_tabs {
  set_time_limit(2m)
  play(() => {
    Lab { sam, ann, id, .. } = layered_lab()
    tab = ann.open_tab("/paintings/{id}/spots/1?layer={paint}")
    for target in ["Report findings", "Zinc"] { tab.click(target) }
    signed_in("Ann").send(Server.account.change_password("a-password", "another-password"))
    expect becomes_true(1m, () => tab.is_visible("Your session has ended."))
    expect tab.title() == "Sign in again"
    expect ["Lemons", "Sky", "Paint", "Zn"].all(word => not tab.screen().contains(word))

    sign_in_by_form(tab, "ann", "another-password")
    expect tab.value("Layer") == "{paint}" and outcome_shown(tab, :zinc) == :found
    tab.click("Report")
    expect standing(sam, id) == observed_in(paint, reports_of(found: [:zinc]))
  })
}

test "a visitor can't create an account, and is mailed nothing for trying"
    with scenarios, test_tabs {
  play(() => {
    tab = open_tab("/")
    expect tab.texts(css("button")) == ["Sign in"]

    since = checkpoint()
    bo = `"name": "bo", "email": "bo@example.com", "password": "a-password"`
    for code in ["", `, "code": "abcd-efgh-jkmn"`] {
      refusal = anonymous().post("/_calls/account/join", "\{{bo}{code}}")
      expect refusal.status() == 403 and refusal.contains("You need an invitation to join.")
    }

    // Mail is working, since an invitation arrives.
    expect invited("ann").0.send(Server.account.me()).role is :analyst
    wait(1m)
    expect since.outgoing_calls("MAIL").size == 1
    expect anonymous().send(Server.account.sign_in("bo@example.com", "a-password")) fails _
  })
}

test "the first admin can take their own name" with scenarios, test_tabs {
  play(() => {
    admin = signed_in("admin")
    tab = admin.open_tab("/account")
    tab.type("The name on your findings", "Inés Duarte")
    tab.click("Change name")
    expect admin.send(Server.account.me()).name == "Inés Duarte"
  })
}
