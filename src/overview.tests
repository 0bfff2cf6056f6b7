import calls { Seen }
import test_tabs { BrowserTab, css }
import server/scenarios { becomes_true }
import ./answers { Reply }
import ./helpers { add_owner, add_site, answer, confirm, coordinator, joined, record_test }
import ./main { play }
import ./town

with scenarios, test_tabs

fn leads_in(tab: BrowserTab, list: Str) -> List<Text> {
  parts = tab.texts(css("{list} .gain, {list} .title, {list} small"))
  parts.chunks(4).map(row => row.join("|"))
}

fn headline(tab: BrowserTab) -> Text { tab.texts(css("h1")).join("") }

test "the overview counts what's connected, and ranks the undecided owners" {
  play(() => {
    tab = town.build().ann.open_tab("/")
    expect headline(tab) == "2 of 9 shelters connected"
    expect tab.count(css(".signal span")) == 9 and tab.count(css(".signal .on")) == 2
    expect tab.texts(css(".figures dd")) == ["2", "16", "3"]
    expect leads_in(tab, "#ranking") == [
      "+3|Valley Mill|Pine Camp, Ridge Chapel, Riverside Gym|Assigned to you",
      "+1|St Anne's|Riverside Gym|Assigned to Bo",
      "0|Ferry Company|Connects nothing alone|Unassigned",
    ]
    expect leads_in(tab, "#to-confirm") == ["+1|County Clinic|Senior Center|Assigned to you"]
    expect not tab.is_visible("Confirm County Clinic") and not tab.is_visible(css("#first-steps"))
    expect tab.texts(css("#cut-off .title")) == [
      "Fairgrounds", "Island Hall", "Pine Camp", "Quarry Lodge", "Ridge Chapel", "Riverside Gym",
      "Senior Center",
    ]
    expect tab.texts(css("#latest .what")) == [
      "County Clinic: Said yes to Clinic roof",
      "Valley Mill: Thinking about Mill office and Mill silo",
      "Grand Hotel: Said no to Hotel roof",
      "Forest Service: Agreement confirmed for Fire lookout",
      "Forest Service: Said yes to Fire lookout",
      "Water District: Agreement confirmed for Water tower",
    ]
  })
}

test "a yes changes nothing until it's confirmed, and the ranking then starts from there" {
  play(() => {
    t = town.build()
    answer(t.bo, t.id("St Anne's"), :yes)
    tab = t.cora.open_tab("/")
    expect headline(tab) == "2 of 9 shelters connected"
    expect tab.texts(css("#ranking .gain")) == ["+3", "0"]
    tab.click("Confirm St Anne's")
    tab.click("Confirm it")
    expect headline(tab) == "3 of 9 shelters connected"
    expect leads_in(tab, "#ranking") == [
      "+2|Valley Mill|Pine Camp, Ridge Chapel|Assigned to Ann",
      "+1|Ferry Company|Island Hall|Unassigned",
    ]
  })
}

test "a withdrawal or a failed test reaches a screen that's already open" {
  play(() => {
    t = town.build()
    confirm(t.cora, t.id("County Clinic"))
    tab = t.bo.open_tab("/")
    expect headline(tab) == "3 of 9 shelters connected"
    answer(t.ann, t.id("Water District"), :no)
    expect becomes_true(15s, () => headline(tab) == "1 of 9 shelters connected")
    expect tab.texts(css("#latest .effect"))[0] == "Cut off 2 shelters"
    expect tab.texts(css("#ranking .title")) == ["St Anne's", "Ferry Company", "Valley Mill"]

    record_test(t.ann, t.id("Civic Center"), t.id("Town Hall"), worked: false, on: "2027-03-01")
    expect becomes_true(15s, () => headline(tab) == "0 of 9 shelters connected")
  })
}

test "a confirmation is stopped if the owner withdraws while the coordinator is being asked" {
  play(() => {
    t = town.build()
    tab = t.cora.open_tab("/")
    tab.click("Confirm County Clinic")
    tab.set_network(:late_request(2s))
    tab.click("Confirm it")
    answer(t.ann, t.id("County Clinic"), :no)
    expect becomes_true(15s, () => tab.has_text(css("body"), "changed since you saw it"))
    expect headline(tab) == "2 of 9 shelters connected"
  })
}

test "an empty book says what to do first" {
  play(() => {
    expect joined("ann").open_tab("/").is_visible("A coordinator has to do this.")
    tab = coordinator().open_tab("/")
    expect headline(tab) == "The network" and tab.is_visible("No owner is undecided.")
    tab.click("Name headquarters")
    tab.type("Name", "Town Hall")
    tab.click("Add")
    expect tab.is_visible("Headquarters: Town Hall")
      and tab.count(css("#first-steps .success")) == 1
  })
}

test "a long ranking shows its top five until the rest are asked for, with ties by name" {
  play(() => {
    t = town.build()
    for name in ["Zoo", "Abbey", "depot"] {
      _ = add_site(t.bo, add_owner(t.bo, name), "{name} roof")
    }

    tab = t.bo.open_tab("/")
    top_five: List<Text> = ["Valley Mill", "St Anne's", "Abbey", "depot", "Ferry Company"]
    expect tab.texts(css("#ranking .title")) == top_five
    tab.click("Show all 6")
    expect tab.texts(css("#ranking .title")) == top_five + ["Zoo"]
  })
}

test "a yes for one of an owner's sites waits with just that site's shelters, most first" {
  play(() => {
    t = town.build()
    mill = t.id("Valley Mill")
    reply = Reply { answer: :yes, site_ids: [t.id("Mill office")] }
    t.ann.send(Server.answers.record(Seen.of(helpers.standing(t.ann, mill)), reply))
    tab = t.cora.open_tab("/")
    expect leads_in(tab, "#to-confirm") == [
      "+1|County Clinic|Senior Center|Assigned to Ann",
      "0|Valley Mill|Connects nothing alone|Assigned to Ann",
    ]

    tab.visit("/owners/{mill}")
    expect tab.texts(css("#stakes p")) == [
      "Confirming their yes would connect no more shelters for now.",
      "Their yes alone would connect 3 more shelters: Pine Camp, Ridge Chapel, Riverside Gym.",
    ]
  })
}
