import calls { Edit }
import test_tabs { css }
import server/scenarios { anonymous, becomes_true, wait }
import ./helpers {
  add_headquarters, add_owner, add_shelter, add_site, answer, assign, coordinator, correct_owner,
  id_of, joined, owner_page, record_test, stages_of, standing,
}
import ./main { play }
import ./rows { headquarters_id }

with scenarios

test "only the assigned volunteer or a coordinator can change an owner's answer" {
  play(() => {
    (cora, ann, bo) = (coordinator(), joined("ann"), joined("bo"))
    mill = add_owner(ann, "Mill Co")
    roof = add_site(bo, mill, "Mill roof")
    refusal = "Only the volunteer assigned to this owner, or a coordinator, can do that."
    expect answer(bo, mill, each(Answer.all)) fails e and e.message == refusal
    saying_yes =
      Server.answers.record(Seen.of(standing(ann, mill)), Reply { answer: :yes, site_ids: [roof] })
    expect anonymous().send(saying_yes) fails e and e.kind is :signed_out
    expect stages_of(ann, mill) == [:not_asked]

    answer(ann, mill, :considering)
    answer(cora, mill, :yes)
    assign(cora, mill, id_of(bo))
    expect answer(ann, mill, :no) fails e and e.message == refusal
    answer(bo, mill, :no)
    expect stages_of(ann, mill) == [:withdrawn]
  })
}

test "a volunteer can't answer for another owner's site by way of their own owner" {
  play(() => {
    (ann, bo) = (joined("ann"), joined("bo"))
    (mill, abbey) = (add_owner(ann, "Mill Co"), add_owner(bo, "Abbey"))
    (roof, spire) = (add_site(ann, mill, "Mill roof"), add_site(bo, abbey, "Spire"))
    site_ids: List<Text> = each([], [spire], [roof, spire])
    expect ann.send(Server.answers.record(Seen.of(standing(ann, mill)), Reply {
      answer: :no,
      site_ids,
    })) fails e and e.message == "Choose which of this owner's sites the answer is for."

    expect stages_of(ann, mill) == [:not_asked] and stages_of(ann, abbey) == [:not_asked]
  })
}

test "only a coordinator confirms, and only the sites that have a yes" {
  play(() => {
    (cora, ann) = (coordinator(), joined("ann"))
    mill = add_owner(ann, "Mill Co")
    (roof, _) = (add_site(ann, mill, "Mill roof"), add_site(ann, mill, "Silo"))
    expect helpers.confirm(cora, mill) fails e and e.message.contains("no yes that's waiting")
    ann.send(Server.answers.record(Seen.of(standing(ann, mill)), Reply {
      answer: :yes,
      site_ids: [roof],
    }))

    expect helpers.confirm(ann, mill) fails e and e.kind is :forbidden
    helpers.confirm(cora, mill)
    expect stages_of(ann, mill) == [:confirmed, :not_asked]
  })
}

test "a confirmation doesn't cover a site that's added later, or a yes after a withdrawal" {
  play(() => {
    (cora, ann) = (coordinator(), joined("ann"))
    mill = add_owner(ann, "Mill Co")
    _ = add_site(ann, mill, "Mill roof")
    answer(ann, mill, :yes)
    helpers.confirm(cora, mill)
    _ = add_site(ann, mill, "Silo")
    expect stages_of(ann, mill) == [:confirmed, :not_asked]
    answer(ann, mill, :yes)
    expect stages_of(ann, mill) == [:confirmed, :agreed]
    answer(ann, mill, :no)
    answer(ann, mill, :yes)
    expect stages_of(ann, mill) == [:agreed, :agreed]
  })
}

test "a confirmation that arrives after a withdrawal is refused, even if a new yes has come" {
  play(() => {
    (cora, ann) = (coordinator(), joined("ann"))
    mill = add_owner(ann, "Mill Co")
    _ = add_site(ann, mill, "Mill roof")
    answer(ann, mill, :yes)
    late = Server.answers.confirm(Seen.of(standing(cora, mill)))
    for change in [Answer.no, Answer.yes] {
      answer(ann, mill, change)
      expect cora.send(late) fails e and e.code == "changed_elsewhere"
    }

    expect stages_of(ann, mill) == [:agreed]
  })
}

// ## Through the page

test "a yes is logged, confirmed and withdrawn, and the log says what each did" with test_tabs {
  play(() => {
    (cora, ann) = (coordinator(), joined("ann"))
    add_headquarters(cora)
    mill = add_owner(ann, "Mill Co")
    (roof, _) = (add_site(ann, mill, "Mill roof"), add_site(ann, mill, "Silo"))
    for id in [Text(headquarters_id), add_shelter(ann, "Hall"), add_shelter(ann, "Gym")] {
      record_test(ann, roof, id)
    }

    (tab, office) = (ann.open_tab("/owners/{mill}"), cora.open_tab("/owners/{mill}"))
    expect tab.texts(css("#stakes p"))
      == ["Their yes alone would connect 2 more shelters: Gym, Hall."]
    tab.click("Log an answer")
    tab.click("Yes")
    tab.type("Note, for their volunteer and the coordinators", "Key is at the office.")
    tab.click("Save the answer")
    expect not tab.is_visible("Confirm Mill Co")
    expect becomes_true(15s, () => office.is_visible("Confirm Mill Co"))
    expect office.texts(css("#stakes p"))
      == ["Confirming their yes would connect 2 more shelters: Gym, Hall."]
    office.click("Confirm Mill Co")
    office.click("Confirm it")

    wait(15s)
    tab.click("Log an answer")
    tab.click("No, withdraws")
    tab.click("Silo")
    expect tab.is_visible("Every path through Mill roof goes as soon as you save this.")
    tab.click("Save the answer")
    expect tab.texts(css("#sites .badge")) == ["Withdrawn", "Confirmed host"]
    expect tab.texts(css(".log p")) == [
      "Withdrew Mill roof",
      "Cut off 2 shelters",
      "Agreement confirmed for Mill roof and Silo",
      "Connected 2 shelters",
      "Said yes to Mill roof and Silo",
      "Key is at the office.",
    ]
    expect tab.texts(css(".log small")).map(it => Text(it.cut(',').0))
      == ["ann", "Coordinator", "ann"]
  })
}

test "another volunteer sees the answer, but not the note or the button" with test_tabs {
  play(() => {
    ann = joined("ann")
    mill = add_owner(ann, "Mill Co")
    _ = add_site(ann, mill, "Mill roof")
    answer(ann, mill, :no, note: "Worried about lightning.")
    tab = joined("bo").open_tab("/owners/{mill}")
    expect tab.texts(css(".log p")) == ["Said no to Mill roof"]
      and not tab.is_visible("Log an answer")
  })
}

test "an answer is logged once, whatever the network does" with test_tabs {
  play(() => {
    ann = joined("ann")
    mill = add_owner(ann, "Mill Co")
    _ = add_site(ann, mill, "Mill roof")
    tab = ann.open_tab("/owners/{mill}")
    tab.click("Log an answer")
    tab.click("Yes")
    tab.set_network(each(:lost_request(1), :lost_reply(1), :repeat(5s)))
    tab.click("Save the answer")
    wait(45s)
    expect owner_page(ann, mill).log.size == 1 and not tab.is_visible("Save the answer")
  })
}

test "a volunteer who is reassigned while the form is open is told why it isn't saved"
    with test_tabs {
  play(() => {
    (cora, ann, bo) = (coordinator(), joined("ann"), joined("bo"))
    mill = add_owner(ann, "Mill Co")
    _ = add_site(ann, mill, "Mill roof")
    tab = ann.open_tab("/owners/{mill}")
    tab.click("Log an answer")
    tab.click("Yes")
    assign(cora, mill, id_of(bo))
    wait(15s)
    tab.click("Save the answer")
    expect tab.is_visible(
      "Only the volunteer assigned to this owner, or a coordinator, can do that."
    )
    expect stages_of(ann, mill) == [:not_asked]
  })
}

test "the form leaves out a site that has been refused, until they all have" with test_tabs {
  play(() => {
    ann = joined("ann")
    mill = add_owner(ann, "Mill Co")
    _ = add_site(ann, mill, "Mill roof")
    answer(ann, mill, :no)
    _ = add_site(ann, mill, "Silo")
    tab = ann.open_tab("/owners/{mill}")
    for (choice, expected) in [
      ("Yes", [Stage.declined, Stage.agreed]),
      ("No, withdraws", [Stage.declined, Stage.withdrawn]),
      ("Yes", [Stage.agreed, Stage.agreed]),
    ] {
      tab.click("Log an answer")
      tab.click(choice)
      tab.click("Save the answer")
      expect stages_of(ann, mill) == expected
    }
  })
}

test "an agreement isn't confirmed with someone other than the owner that the question named"
    with test_tabs {
  play(() => {
    (cora, ann) = (coordinator(), joined("ann"))
    mill = add_owner(ann, "Mill Co")
    _ = add_site(ann, mill, "Mill roof")
    answer(ann, mill, :yes)
    tab = cora.open_tab(each("/", "/owners/{mill}"))
    tab.click("Confirm Mill Co")
    correct_owner(cora, mill, name: "Depot Ltd")
    wait(each(0s, 15s))
    tab.click("Confirm it")
    expect stages_of(ann, mill) == [:agreed] and tab.has_text(css("body"), "has changed since")
  })
}
