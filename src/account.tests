import test_tabs { css, open_tab }
import server/scenarios { Reply, anonymous, checkpoint, wait }
import ./main { play }
import ./helpers/accounts { invited, newcomer, sign_in_by_form, signed_in }

fn post_join(name: Str, code: Text?) -> Reply {
  anonymous().post_call(Server.account.join(name, "{name}@example.com", "a-password", code))
}

test "signing in takes the right password, which its owner can change" with scenarios, test_tabs {
  play(() => {
    (_, tab) = (newcomer("ann"), open_tab("/"))
    sign_in_by_form(tab, "ann", "a-wrong-one")
    expect tab.is_visible("Those details don't match an account.")
    sign_in_by_form(tab, "ann", "a-password")
    tab.visit("/account")
    tab.type("Current password", "a-password")
    tab.type("New password", "another-password")
    tab.click("Change password")
    expect tab.is_visible("Your password has been changed.")
  })
}

test "a visitor can't create an account, and is mailed nothing for trying"
    with scenarios, test_tabs {
  play(() => {
    tab = open_tab("/")
    expect tab.texts(css("button")) == ["Sign in"]

    since = checkpoint()
    for code in [none, some(Text("abcd-efgh-jkmn"))] {
      refusal = post_join("bo", code)
      expect refusal.status() == 403 and refusal.contains("You need an invitation to join.")
    }

    // Mail is working, since an invitation arrives.
    expect invited("ann").0.send(Server.account.me()).role is :analyst
    wait(1m)
    expect since.outgoing_calls("MAIL").size == 1
    expect anonymous().send(Server.account.sign_in("bo@example.com", "a-password")) fails _
  })
}

test "the first admin can take their own name" with scenarios, test_tabs {
  play(() => {
    admin = signed_in("admin")
    tab = admin.open_tab("/account")
    tab.type("The name on your findings", "Inés Duarte")
    tab.click("Change name")
    expect admin.send(Server.account.me()).name == "Inés Duarte"
  })
}
