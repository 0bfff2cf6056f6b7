import server/scenarios { anonymous }
import ./account { joined }
import ./helpers { add_owner, add_site, answer, assign, coordinator, stages_of, standing }
import ./main { play }
import ./people { invited }

with scenarios

test "only the assigned volunteer or a coordinator can change an owner's answer" {
  play(() => {
    (cora, ann, (bo, bo_id)) = (coordinator(), joined("ann"), invited("bo"))
    mill = add_owner(ann, "Mill Co")
    roof = add_site(bo, mill, "Mill roof")
    refusal = "Only the volunteer assigned to this owner, or a coordinator, can do that."
    expect answer(bo, mill, each(Answer.all)) fails e and e.message == refusal
    saying_yes = Server.answers.record(Seen.of(standing(ann, mill)), :yes, [roof])
    expect anonymous().send(saying_yes) fails e and e.kind is :signed_out
    expect stages_of(ann, mill) == [:not_asked]

    answer(ann, mill, :considering)
    answer(cora, mill, :yes)
    assign(cora, mill, bo_id)
    expect answer(ann, mill, :no) fails e and e.message == refusal
    answer(bo, mill, :no)
    expect stages_of(ann, mill) == [:withdrawn]
  })
}

test "a volunteer can't answer for another owner's site by way of their own owner" {
  play(() => {
    (ann, bo) = (joined("ann"), joined("bo"))
    (mill, abbey) = (add_owner(ann, "Mill Co"), add_owner(bo, "Abbey"))
    (roof, spire) = (add_site(ann, mill, "Mill roof"), add_site(bo, abbey, "Spire"))
    site_ids: List<Text> = each([], [spire], [roof, spire])
    expect ann.send(Server.answers.record(Seen.of(standing(ann, mill)), :no, site_ids)) fails e
      and e.message == "Choose which of this owner's sites the answer is for."
    expect stages_of(ann, mill) == [:not_asked] and stages_of(ann, abbey) == [:not_asked]
  })
}

test "only a coordinator confirms, and only the sites that have a yes" {
  play(() => {
    (cora, ann) = (coordinator(), joined("ann"))
    mill = add_owner(ann, "Mill Co")
    (roof, _) = (add_site(ann, mill, "Mill roof"), add_site(ann, mill, "Silo"))
    expect helpers.confirm(cora, mill) fails e and e.message.contains("no yes that's waiting")
    ann.send(Server.answers.record(Seen.of(standing(ann, mill)), :yes, [roof]))
    expect helpers.confirm(ann, mill) fails e and e.kind is :forbidden
    helpers.confirm(cora, mill)
    expect stages_of(ann, mill) == [:confirmed, :not_asked]
  })
}

test "a confirmation doesn't cover a site that's added later, or a yes after a withdrawal" {
  play(() => {
    (cora, ann) = (coordinator(), joined("ann"))
    mill = add_owner(ann, "Mill Co")
    _ = add_site(ann, mill, "Mill roof")
    answer(ann, mill, :yes)
    helpers.confirm(cora, mill)
    _ = add_site(ann, mill, "Silo")
    expect stages_of(ann, mill) == [:confirmed, :not_asked]
    answer(ann, mill, :yes)
    expect stages_of(ann, mill) == [:confirmed, :agreed]
    answer(ann, mill, :no)
    answer(ann, mill, :yes)
    expect stages_of(ann, mill) == [:agreed, :agreed]
  })
}

test "a confirmation that arrives after a withdrawal is refused, even if a new yes has come" {
  play(() => {
    (cora, ann) = (coordinator(), joined("ann"))
    mill = add_owner(ann, "Mill Co")
    _ = add_site(ann, mill, "Mill roof")
    answer(ann, mill, :yes)
    late = Server.answers.confirm(Seen.of(standing(cora, mill)))
    for change in [Answer.no, Answer.yes] {
      answer(ann, mill, change)
      expect cora.send(late) fails e and e.code == "changed_elsewhere"
    }

    expect stages_of(ann, mill) == [:agreed]
  })
}
