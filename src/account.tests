import test_tabs { css, open_tab }
import server/scenarios { Reply, anonymous, checkpoint }
import ./helpers { coordinator, joined, mailed_code, rename_self, sign_in_by_form }
import ./main { play }

fn post_join(name: Str, code: Text?) -> Reply {
  anonymous().post_call(Server.account.join(name, "{name}@example.com", "a-password", code))
}

test "signing in takes the right password, which its owner can change" with scenarios, test_tabs {
  play(() => {
    (_, tab) = (joined("ann"), open_tab("/"))
    sign_in_by_form(tab, "ann", "a-wrong-one")
    expect tab.is_visible("Those details don't match an account.")
    sign_in_by_form(tab, "ann", "a-password")
    tab.visit("/account")
    tab.type("Current password", "a-password")
    tab.type("New password", "another-password")
    tab.click("Change password")
    expect tab.is_visible("Your password has been changed.")
  })
}

test "nobody joins without the code that was mailed to their address" with scenarios {
  play(() => {
    since = checkpoint()
    _ = post_join("ann", none)
    code = if anyone_may_join { mailed_code("ann", since) } else { "" }
    refusal = if anyone_may_join { "That code is wrong" } else { "You need an invitation" }
    expect post_join("bo", code).contains(refusal)
    expect anonymous().send(Server.account.sign_in("bo@example.com", "a-password")) fails _
  })
}

test "signing out clears every tab" with scenarios, test_tabs {
  play(() => {
    _ = joined("ann")
    tab = open_tab("/")
    sign_in_by_form(tab, "ann", "a-password")
    other = open_tab("/")
    other.click("Your account")
    other.click("Sign out")
    expect tab.is_visible("Forgot your password?") and not tab.is_visible("The network")
  })
}

test "a volunteer adds their call sign to their name, but can't take another's"
    with scenarios, test_tabs {
  play(() => {
    tab = joined("ann").open_tab("/account")
    tab.type("Your name, and call sign if you have one", "coordinator")
    tab.click("Save name")
    expect tab.has_text(css("main"), "Someone else has that name")
    tab.type("Your name, and call sign if you have one", "Ann W1AW")
    tab.click("Save name")
    expect coordinator().open_tab("/people").has_text(css("main"), "Ann W1AW")
  })
}

test "a volunteer can't sign as someone else by adding a character that doesn't show"
    with scenarios {
  play(() => {
    expect rename_self(joined("ann"), "Coordinator\u{200b}") fails e
      and e.message.contains("Someone else has that name")
  })
}
