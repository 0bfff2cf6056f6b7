import test_tabs { css }
import server/scenarios { TestClient }
import ./helpers { add_shelter, answer, confirm, record_test }
import ./main { play }
import ./town
import ./valley

with scenarios, test_tabs

test "each shelter is listed with its route, or with what it would take" {
  play(() => {
    tab = town.build().ann.open_tab("/shelters")
    expect tab.texts(css("tbody td")).chunks(3).map(cells => "{cells[1]}: {cells[2]}") == [
      "Connected: Reaches headquarters directly",
      "Connected: Through Water tower",
      "Cut off: No tested route is open, so it needs a new link or site",
      "Cut off: Needs several agreements, such as with Ferry Company and St Anne's",
      "Cut off: Needs a yes from Valley Mill",
      "Cut off: No tested route is open, so it needs a new link or site",
      "Cut off: Needs a yes from Valley Mill",
      "Cut off: Needs a yes from St Anne's or Valley Mill",
      "Cut off: Needs the yes from County Clinic to be confirmed",
    ]
    expect tab.texts(css(".place-cell a")) == [
      "Civic Center", "Elm School", "Fairgrounds", "Island Hall", "Pine Camp", "Quarry Lodge",
      "Ridge Chapel", "Riverside Gym", "Senior Center",
    ]
  })
}

test "a site shows its working links, and the shelters that have no way round it" {
  play(() => {
    t = town.build()
    for owner in ["Valley Mill", "St Anne's"] {
      answer(t.cora, t.id(owner), :yes)
      confirm(t.cora, t.id(owner))
    }

    tab = t.ann.open_tab("/sites")
    expect tab.texts(css("tbody td")).chunks(5).map(cells => cells.join("|")) == [
      "Clinic roof|County Clinic|Yes, to be confirmed|2|0",
      "Ferry mast|Ferry Company|Not asked|2|0",
      "Fire lookout|Forest Service|Confirmed host|3|2",
      "Hotel roof|Grand Hotel|Declined|2|0",
      "Mill office|Valley Mill|Confirmed host|0|0",
      "Mill silo|Valley Mill|Confirmed host|3|2",
      "Spire|St Anne's|Confirmed host|3|0",
      "Water tower|Water District|Confirmed host|4|3",
    ]

    tab.click("Water tower")
    expect tab.texts(css("#status p")) == [
      "Owned by Water District. A withdrawal would cut off Elm School, Pine Camp, Ridge Chapel.",
    ]
    tab.click("Pine Camp")
    expect tab.texts(css("#status p")) == ["Through Water tower → Mill silo → Fire lookout"]
  })
}

test "each owner is listed with their answer, and the undecided with what a yes would connect" {
  play(() => {
    tab = town.build().ann.open_tab("/owners")
    expect tab.texts(css("tbody td")).chunks(5).map(cells => cells.join("|")) == [
      "County Clinic|Yes, to be confirmed|1||Ann",
      "Ferry Company|Not asked|1|0 shelters|Unassigned",
      "Forest Service|Confirmed host|1||Bo",
      "Grand Hotel|Declined|1||Bo",
      "St Anne's|Not asked|1|1 shelter|Bo",
      "Valley Mill|Thinking it over|2|3 shelters|Ann",
      "Water District|Confirmed host|1||Ann",
    ]
  })
}

test "a shelter that needs several agreements doesn't name the hosts that it has already" {
  play(() => {
    t = town.build()
    hut = add_shelter(t.ann, "Summit Hut")
    record_test(t.ann, t.id("Fire lookout"), t.id("Ferry mast"))
    record_test(t.ann, t.id("Ferry mast"), hut)
    answer(t.bo, t.id("St Anne's"), :no)
    expect t.ann.open_tab("/places/{hut}").texts(css("#status p"))
      == ["Needs several agreements, such as with Ferry Company and Valley Mill"]
  })
}

// The cells that are left in the table at `address`, once a column is filtered.
fn filtered(by: TestClient, address: Str, column: Str, choice: Str) -> List<Text> {
  tab = by.open_tab(address)
  tab.click("Filter by {column}")
  tab.click(test_tabs.role(:checkbox, choice))
  tab.texts(css("tbody td"))
}

test "the tables can be filtered by result, by status and by answer" {
  play(() => {
    v = valley.build()
    answer(v.ann, v.id("Abbey"), :yes)
    confirm(v.cora, v.id("Abbey"))
    record_test(v.bo, v.id("Silo"), v.id("Camp"), worked: false)
    expect filtered(v.ann, "/links", "Result", "Failed")
      == ["Camp", "Silo", "Failed", "Feb 27, 2027", "Bo", "", ""]
    expect filtered(v.ann, "/shelters", "Status", "Connected")
      == ["School", "Connected", "Through Spire"]
    expect filtered(v.ann, "/sites", "Answer", "Confirmed host").chunks(5).map(it => it.join("|"))
      == ["Spire|Abbey|Confirmed host|3|1", "Tower|Water|Confirmed host|2|0"]
  })
}
