// What becomes of the invitations of someone who stops being a coordinator.
import random
import tasks
import test_tabs { BrowserTab, css }
import server/scenarios { TestClient, anonymous, checkpoint, wait }
import ./helpers { assign, coordinator, email_of, id_of, invite, joined, owner_page, signed_in }
import ./main { play }
import ./people { Person }
import ./reset
import ./roles { Role }
import ./valley
import ./account

with scenarios, test_tabs

fn lets_in(code: Str) -> Bool {
  _ = anonymous().send(Server.reset.set_password(code, "a-password")) catch e {
    expect e.code == "bad-link"
    return false
  }

  true
}

fn is_mailed_a_password_link(name: Str) -> Bool {
  wait(11m)  // An address is only mailed once in ten minutes.
  since = checkpoint()
  anonymous().send(Server.reset.send_link(email_of(name)))
  wait(1m)
  not since.outgoing_calls("MAIL {email_of(name)}").is_empty()
}

fn person(by: TestClient, name: Str) -> Person? {
  by.send(Server.people.list()).first_where(it => it.name == name)
}

// Each waiting invitation on People, as its address and any sender.
fn waiting(tab: BrowserTab) -> List<Text> {
  rows = List.filled_by(tab.count(css("main li")), i => "main li:nth-child({i + 1})")
  rows
    .filter(row => tab.texts(css("{row} .badge")).has("Invited"))
    .map(row => tab.texts(css("{row} small")).join("|"))
}

const warning = "Their invitations that haven't been accepted will be canceled."

test "People says who last sent each invitation, until it's accepted" {
  play(() => {
    (cora, eve) = (coordinator(), joined("Eve", :coordinator))
    _ = invite(cora, "Finn")
    tab = cora.open_tab("/people")
    expect waiting(tab) == ["finn@example.com|Invited by Coordinator"]

    code = invite(eve, "Finn")
    tab.reload()
    expect waiting(tab) == ["finn@example.com|Invited by Eve"]

    expect lets_in(code)
    tab.reload()
    expect not tab.has_text(css("main"), "Invited")
    for target in ["Manage eve@example.com", "Disable"] { tab.click(target) }
    expect tab.is_visible("They'll be signed out, and their owners will be left unassigned.")
  })
}

test "disabling a coordinator cancels their invitations that are waiting, and no others" {
  play(() => {
    (v, eve) = (valley.build(), joined("Eve", :coordinator))
    (evie_code, finn_code) = (invite(eve, "Evie", :coordinator), invite(eve, "Finn"))
    expect lets_in(invite(eve, "Gus"))
    hal_code = invite(v.cora, "Hal")
    assign(v.cora, v.id("Co-op"), person(v.cora, "Finn")?.id else never)

    tab = v.cora.open_tab("/people")
    expect waiting(tab) == [
      "evie@example.com|Invited by Eve",
      "finn@example.com|Invited by Eve",
      "hal@example.com|Invited by Coordinator",
    ]

    for target in ["Manage eve@example.com", "Disable"] { tab.click(target) }
    expect tab.has_text(css("dialog[open]"), warning)
    tab.click("Disable them")
    expect waiting(tab) == ["hal@example.com|Invited by Coordinator"]
    expect not lets_in(evie_code) and not lets_in(finn_code)
    expect not is_mailed_a_password_link("Evie") and not is_mailed_a_password_link("Finn")
    expect person(v.cora, "Evie") is none and person(v.cora, "Finn") is none
    expect owner_page(v.cora, v.id("Co-op")).profile.volunteer is none
    expect signed_in("gus").send(Server.account.me()).name == "Gus"
    expect is_mailed_a_password_link("Gus") and lets_in(hal_code)

    for target in ["Manage eve@example.com", "Enable"] { tab.click(target) }
    expect not lets_in(evie_code) and lets_in(invite(v.cora, "Finn"))
  })
}

test "a demotion cancels them too, but not one that someone else has sent since" {
  play(() => {
    (cora, eve) = (coordinator(), joined("Eve", :coordinator))
    (evie_code, first_code) = (invite(eve, "Evie", :coordinator), invite(eve, "Finn"))
    second_code = invite(cora, "Finn")
    cora.send(Server.people.set_role(id_of(eve), :volunteer))
    expect not lets_in(evie_code) and person(cora, "Evie") is none
    expect waiting(cora.open_tab("/people")) == ["finn@example.com|Invited by Coordinator"]
    expect not lets_in(first_code) and lets_in(second_code)

    cora.send(Server.people.set_role(id_of(eve), :coordinator))
    expect not lets_in(evie_code)
  })
}

test "an invitation that races its sender's leaving is refused or canceled" {
  set_time_limit(2m)
  play(() => {
    (cora, eve, is_demoted) = (coordinator(), joined("Eve", :coordinator), each(true, false))
    eve_id = id_of(eve)
    simulate(only: [], () => {
      replies = tasks.map_index(2, i => match (i, is_demoted) {
        (0, _) => eve.post_call(Server.people.invite("Evie", email_of("Evie"), :coordinator))
        (_, true) => cora.post_call(Server.people.set_role(eve_id, :volunteer))
        (_, false) => cora.post_call(Server.people.set_disabled(eve_id, true))
      })

      expect replies[1].status() == 200 and person(cora, "Evie") is none
    })
  })
}

test "someone who accepts as their sender is disabled is either in or gone" {
  set_time_limit(2m)
  play(() => {
    (cora, eve) = (coordinator(), joined("Eve", :coordinator))
    (eve_id, code) = (id_of(eve), invite(eve, "Finn"))
    simulate(only: [], () => {
      replies = tasks.map_index(2, i => match i {
        0 => anonymous().post_call(Server.reset.set_password(code, "a-password"))
        else => cora.post_call(Server.people.set_disabled(eve_id, true))
      })

      expect replies[1].status() == 200
      expect person(cora, "Finn")?.is_invited
        == if replies[0].status() == 200 { false } else { none }
    })
  })
}

// ## Any comings and goings, against a plain model

const first_name = "Coordinator"
const other_names: List<Text> = ["Eve", "Finn", "Gus", "Hal"]

// `sender` is none once they've accepted, and `code` is the link of theirs that should work.
data Account { role: Role, is_disabled: Bool = false, sender: Text? = none, code: Text? = none }

// `codes` has every link that was ever mailed.
data Model { accounts: Map<Text, Account>, codes: List<Text> = [] }

fn Account.may_invite(self) -> Bool {
  @role is :coordinator and not @is_disabled and @sender is none
}

type Step = invite | accept | demote | promote | disable | enable | cancel

fn Model.take_step(edit self, cora: TestClient, edit dice: random.Rng) {
  name = other_names[dice.below(other_names.size)]
  step: Step = if @accounts.has(name) { Step.all[dice.below(Step.all.size)] } else { :invite }
  (id, saved) = (person(cora, name)?.id else "", copy @accounts.get(name))
  match step {
    :invite => {
      if saved is some(it) and (it.sender is none or it.is_disabled) { return }
      able = @accounts.keys().filter(it => @accounts[it].may_invite())
      sender = able[dice.below(able.size)]
      role: Role = if dice.below(4) == 0 { :volunteer } else { :coordinator }
      by = if sender == first_name { cora } else { signed_in(sender) }
      code = invite(by, name, role)
      @codes.push(code)
      @accounts[name] = Account { role, sender, code }
    }
    :accept => @try_link(saved?.code else return)
    :demote | :promote => {
      @accounts[name].role = if step is :demote { :volunteer } else { :coordinator }
      cora.send(Server.people.set_role(id, @accounts[name].role))
    }
    :disable | :enable => {
      @accounts[name].is_disabled = step is :disable
      if step is :disable { @accounts[name].code = none }
      cora.send(Server.people.set_disabled(id, step is :disable))
    }
    :cancel => if saved?.sender is not none {
      _ = @accounts.swap_remove(name)
      cora.send(Server.people.withdraw(id))
    }
  }

  // An invitation lasts only while its sender could send it.
  before = copy @accounts
  @accounts.retain((_, it) => before[it.sender else return true].may_invite())
}

fn Model.try_link(edit self, code: Text) {
  holder = @accounts.keys().first_where(name => @accounts[name].code == code)
  expect lets_in(code) == (holder is not none)
  if holder is some(name) { @accounts[name] = Account { role: @accounts[name].role } }
}

test "whoever comes and goes, a link works just while its last sender is a coordinator" (
  seed: Int,
) {
  set_time_limit(5m)
  play(() => {
    var dice = random.new(seed), model = Model { accounts: Map() }
    (cora, _, _) = (coordinator(), joined("Eve", :coordinator), joined("Finn", :coordinator))
    for name in [first_name, "Eve", "Finn"] {
      model.accounts[name] = Account { role: :coordinator }
    }

    for _ in 0..24 {
      model.take_step(cora, edit dice)
      listed = cora.send(Server.people.list())
      expect listed.map(it => (it.name, it.is_invited, it.invited_by?.name else "")).sorted()
        == model.accounts
          .map((name, it) => (name, it.sender is not none, it.sender else ""))
          .sorted()
    }

    for code in copy model.codes { model.try_link(code) }
  })
}
