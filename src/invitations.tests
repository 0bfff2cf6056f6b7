// What becomes of the invitations of someone who stops being a coordinator.
import test_tabs { BrowserTab, css }
import server/scenarios { TestClient, anonymous, checkpoint, wait }
import ./account { mailed_code, signed_in }
import ./helpers { assign, owner_page }
import ./main { play }
import ./people { Person, invited }
import ./reset
import ./roles { Role }
import ./valley { Valley }

with scenarios, test_tabs

fn address_of(name: Str) -> Text { "{name.lower_ascii()}@example.com" }

// Returns the code in the link that's mailed.
fn invite(by: TestClient, name: Str, role: Role = :volunteer) -> Text {
  since = checkpoint()
  by.send(Server.people.invite(name, address_of(name), role))
  mailed_code(name, since)
}

fn lets_in(code: Str) -> Bool {
  _ = anonymous().send(Server.reset.set_password(code, "a-password")) catch e {
    expect e.code == "bad-link"
    return false
  }

  true
}

fn is_mailed_a_password_link(name: Str) -> Bool {
  wait(11m)  // An address is only mailed once in ten minutes.
  since = checkpoint()
  anonymous().send(Server.reset.send_link(address_of(name)))
  wait(1m)
  not since.outgoing_calls("MAIL {address_of(name)}").is_empty()
}

fn person(by: TestClient, name: Str) -> Person? {
  by.send(Server.people.list()).first_where(it => it.name == name)
}

// Each waiting invitation on People, as its address and any sender.
fn waiting(tab: BrowserTab) -> List<Text> {
  rows = List.filled_by(tab.count(css("main li")), i => "main li:nth-child({i + 1})")
  rows
    .filter(row => tab.texts(css("{row} .badge")).has("Invited"))
    .map(row => tab.texts(css("{row} small")).join("|"))
}

test "disabling a coordinator cancels their invitations that are waiting, and no others" {
  play(() => {
    (v, (eve, _)) = (Valley(), invited("Eve", :coordinator))
    (evie_code, finn_code) = (invite(eve, "Evie", :coordinator), invite(eve, "Finn"))
    expect lets_in(invite(eve, "Gus"))
    hal_code = invite(v.cora, "Hal")
    assign(v.cora, v.id("Co-op"), person(v.cora, "Finn")?.id else never)

    tab = v.cora.open_tab("/people")
    for target in ["Manage eve@example.com", "Disable", "Disable them"] { tab.click(target) }
    expect not lets_in(evie_code) and not lets_in(finn_code)
    expect not is_mailed_a_password_link("Evie") and not is_mailed_a_password_link("Finn")
    expect person(v.cora, "Evie") is none and person(v.cora, "Finn") is none
    expect owner_page(v.cora, v.id("Co-op")).profile.volunteer is none
    expect signed_in("gus").send(Server.account.me()).name == "Gus"
    expect is_mailed_a_password_link("Gus") and lets_in(hal_code)

    for target in ["Manage eve@example.com", "Enable"] { tab.click(target) }
    expect not lets_in(evie_code) and lets_in(invite(v.cora, "Finn"))
  })
}

test "a demotion cancels them too, but not one that someone else has sent since" {
  play(() => {
    (cora, (eve, eve_id)) = (signed_in("admin"), invited("Eve", :coordinator))
    (evie_code, first_code) = (invite(eve, "Evie", :coordinator), invite(eve, "Finn"))
    second_code = invite(cora, "Finn")
    cora.send(Server.people.set_role(eve_id, :volunteer))
    expect not lets_in(evie_code) and person(cora, "Evie") is none
    expect waiting(cora.open_tab("/people")).size == 1
    expect not lets_in(first_code) and lets_in(second_code)

    cora.send(Server.people.set_role(eve_id, :coordinator))
    expect not lets_in(evie_code)
  })
}
