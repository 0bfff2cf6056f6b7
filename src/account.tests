import test_tabs { css, open_tab }
import server/scenarios { anonymous, becomes_true, checkpoint, wait }
import ./helpers { coordinator, email_of, id_of, joined, rename_self, sign_in_by_form }
import ./main { play }
import ./people
import ./valley

test "signing in takes the right password, which its owner can change" with scenarios, test_tabs {
  play(() => {
    (_, tab) = (joined("ann"), open_tab("/"))
    sign_in_by_form(tab, "ann", "a-wrong-one")
    expect tab.is_visible("Those details don't match an account.")
    sign_in_by_form(tab, "ann", "a-password")
    tab.visit("/account")
    tab.type("Current password", "a-password")
    tab.type("New password", "another-password")
    tab.click("Change password")
    expect tab.is_visible("Your password has been changed.")
  })
}

test "nobody can join by themselves, with a code or without one" with scenarios, test_tabs {
  play(() => {
    (tab, since) = (open_tab("/"), checkpoint())
    expect tab.is_visible("Forgot your password?") and not tab.is_visible("Create an account")

    for code in [none, some(""), some("123456")] {
      joining = Server.account.join("Zed", email_of("Zed"), "a-password", code)
      refusal = anonymous().post_call(joining)
      expect refusal.status() == 403 and refusal.contains("You need an invitation to join.")
    }

    wait(1m)
    expect since.outgoing_calls("MAIL {email_of("Zed")}").is_empty()
    expect coordinator().send(Server.people.list()).map(it => it.name) == ["Coordinator"]
    expect anonymous().send(Server.account.sign_in(email_of("Zed"), "a-password")) fails _
  })
}

test "when a session ends, the screen is hidden until they sign in again, and keeps its typing"
    with scenarios, test_tabs {
  play(() => {
    v = valley.build()
    (tab, ann_id) = (v.ann.open_tab("/shelters"), id_of(v.ann))
    tab.click("Add a shelter")
    tab.type("Name", "Library")
    v.cora.send(Server.people.set_disabled(ann_id, true))
    expect becomes_true(1m, () => tab.is_visible("Your session has ended."))
    for name in ["Camp", "Clinic", "Gym", "Hall", "School"] { expect not tab.is_visible(name) }

    // Her form stays open under the sign-in's backdrop, where `is_visible` would still find it.
    expect tab.is_focused("Email")

    v.cora.send(Server.people.set_disabled(ann_id, false))
    sign_in_by_form(tab, "Ann", "a-password")
    expect tab.address() == "/shelters" and not tab.is_visible("Your session has ended.")
    expect tab.is_visible("New shelter") and tab.value("Name") == "Library"
  })
}

test "signing out clears every tab" with scenarios, test_tabs {
  play(() => {
    _ = joined("ann")
    tab = open_tab("/")
    sign_in_by_form(tab, "ann", "a-password")
    other = open_tab("/")
    other.click("Your account")
    other.click("Sign out")
    expect tab.is_visible("Forgot your password?") and not tab.is_visible("The network")
  })
}

test "a volunteer adds their call sign to their name, but can't take another's"
    with scenarios, test_tabs {
  play(() => {
    tab = joined("ann").open_tab("/account")
    tab.type("Your name, and call sign if you have one", "coordinator")
    tab.click("Save name")
    expect tab.has_text(css("main"), "Someone else has that name")
    tab.type("Your name, and call sign if you have one", "Ann W1AW")
    tab.click("Save name")
    expect coordinator().open_tab("/people").has_text(css("main"), "Ann W1AW")
  })
}

test "a volunteer can't sign as someone else by adding a character that doesn't show"
    with scenarios {
  play(() => {
    expect rename_self(joined("ann"), "Coordinator\u{200b}") fails e
      and e.message.contains("Someone else has that name")
  })
}
