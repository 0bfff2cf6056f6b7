// What the log says of one no for several sites.
import test_tabs { css }
import server/scenarios { TestClient }
import ../share/stages { Answer, Stage }
import ./helpers {
  add_owner, add_site, answer, answer_for, confirm, coordinator, owner_page, stages_of,
}
import ./main { play }
import ./mill { Mill }
import ./rows { Event }

with scenarios

// The entries since the book was set up, newest first.
fn new_entries(by: TestClient, owner_id: Str) -> List<Text> {
  log = owner_page(by, owner_id).log
  log[..log.size - 2].map(it => {
    "{it.event.name} {it.site_names.join(", ")} {it.shelter_change} {it.note else "-"}"
  })
}

test "one no withdraws the site that had a yes, and declines the other" {
  play(() => {
    m = Mill()
    m.answer(:no, [m.roof, m.shed], note: "Insurance")
    expect new_entries(m.ann, m.owner) == ["withdrawal Mill Roof -1 Insurance", "no Mill Shed 0 -"]
    expect new_entries(m.bo, m.owner) == ["withdrawal Mill Roof -1 -", "no Mill Shed 0 -"]
    log = owner_page(m.bo, m.owner).log
    expect (log[0].author, log[1].author) == ("Ann", "Ann") and log[0].at == log[1].at
    expect stages_of(m.bo, m.owner) == [:withdrawn, :declined]

    m.answer(:no, [m.roof, m.shed], note: "Insurance")
    entries = new_entries(m.ann, m.owner)
    expect entries.size == 3 and entries[0] == "no Mill Roof, Mill Shed 0 Insurance"
  })
}

test "a no for sites that all had a yes, confirmed or not, is one withdrawal" {
  play(() => {
    m = Mill()
    m.answer(:yes, [m.shed])
    m.answer(:no, [m.roof, m.shed])
    expect new_entries(m.ann, m.owner)
      == ["withdrawal Mill Roof, Mill Shed -1 -", "yes Mill Shed 0 -"]
  })
}

test "a site that has been withdrawn already isn't withdrawn again along with another" {
  play(() => {
    m = Mill()
    m.answer(:no, [m.roof])
    m.answer(:yes, [m.shed])
    m.answer(:no, [m.roof, m.shed])
    expect new_entries(m.ann, m.owner)[..2] == ["withdrawal Mill Shed 0 -", "no Mill Roof 0 -"]
  })
}

test "whatever stages two sites are at, a no withdraws just those that had a yes" {
  set_time_limit(2m)
  play(() => {
    cora = coordinator()
    owner = add_owner(cora, "Mill Co")

    // A confirmation covers every yes that's waiting, so a host is set up first.
    stages = [each(Stage.all), each(Stage.all)].sorted_by(stage => stage is not :confirmed)
    for i, stage in stages { add_site_at(cora, owner, "Roof {i}", stage) }
    expect stages_of(cora, owner) == stages
    size_before = owner_page(cora, owner).log.size
    answer(cora, owner, :no)

    log = owner_page(cora, owner).log
    entries = log[..log.size - size_before]
    told = entries.flat_map(it => it.site_names.map(name => (name, it.event)))
    expected = List.filled_by(2, i => {
      (
        Text("Roof {i}"),
        if stages[i] is :agreed | :confirmed { Event.withdrawal } else { Event.no },
      )
    })

    expect told.sorted_by(it => it.0) == expected
    expect entries.size == if expected[0].1 == expected[1].1 { 1 } else { 2 }
  })
}

fn add_site_at(cora: TestClient, owner_id: Str, name: Str, stage: Stage) {
  id = add_site(cora, owner_id, name)
  steps: List<Answer> = match stage {
    :not_asked => []
    :considering => [:considering]
    :agreed | :confirmed => [:yes]
    :declined => [:no]
    :withdrawn => [:yes, :no]
  }

  for given in steps { answer_for(cora, owner_id, given, [id]) }
  if stage is :confirmed { confirm(cora, owner_id) }
}

test "the screens show both entries of such a no" with test_tabs {
  play(() => {
    m = Mill()
    tab = m.ann.open_tab("/owners/{m.owner}")
    tab.click("Log an answer")
    tab.click("No, withdraws")
    tab.type("Note, for their volunteer and the coordinators", "Insurance")
    tab.click("Save the answer")
    expect tab.texts(css(".log p"))[..4]
      == ["Withdrew Mill Roof", "Cut off 1 shelter", "Insurance", "Said no to Mill Shed"]
    expect m.bo.open_tab("/").texts(css(".log p"))[..3]
      == ["Mill Co: Withdrew Mill Roof", "Cut off 1 shelter", "Mill Co: Said no to Mill Shed"]
  })
}
