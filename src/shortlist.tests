import test_tabs { BrowserTab, css }
import server/scenarios { becomes_true }
import ./book { Book }
import ./helpers { answer, answer_for, confirm, record_test }
import ./main { play }
import ./town
import ./valley

with scenarios, test_tabs

// Each group that shows, as its figure, its members with their marks, and its shelters.
fn groups_in(tab: BrowserTab) -> List<Text> {
  List.filled_by(tab.count(css("#groups li")), i => {
    row = "#groups li:nth-child({i + 1})"
    tab.texts(css("{row} .gain, {row} .title, {row} .badge, {row} .reach")).join("|")
  })
}

fn remarks_in(tab: BrowserTab) -> List<Text> { tab.texts(css("#groups > p, #groups > button")) }

const first_two: List<Text> = [
  "+3|Abbey|Bank|Gym, Hall, School",
  "+4|Abbey|Bank|Co-op|Camp, Gym, Hall, School",
]

test "the groups are those that some shelter needs all of, by their figure per owner" {
  play(() => {
    tab = valley.build().bo.open_tab("/")
    expect groups_in(tab) == first_two + ["+1|Dairy|Estate|Clinic"] and remarks_in(tab) == []
    expect tab.texts(css("#ranking .gain")) == ["+1", "0", "0", "0", "0"]
    expect tab.texts(css("#ranking .title")) == ["Abbey", "Bank", "Co-op", "Dairy", "Estate"]
  })
}

test "each member has their volunteer, and leads to their page" {
  play(() => {
    tab = town.build().ann.open_tab("/")
    expect groups_in(tab) == ["+2|Ferry Company|St Anne's|Island Hall, Riverside Gym"]
    expect tab.texts(css("#groups .who")) == ["Unassigned", "Assigned to Bo"]
    tab.click(css("#groups a", text: "St Anne's"))
    expect tab.texts(css("h1")) == ["St Anne's"]
  })
}

test "an open screen's groups follow a yes, a confirmation, a withdrawal and a no" {
  play(() => {
    v = valley.build()
    tab = v.bo.open_tab("/")
    answer(v.ann, v.id("Abbey"), :yes)
    expect becomes_true(
      15s,
      () => groups_in(tab) == [
        "+3|Abbey|Said yes|Bank|Gym, Hall, School",
        "+4|Abbey|Said yes|Bank|Co-op|Camp, Gym, Hall, School",
        "+1|Dairy|Estate|Clinic",
      ],
    )
    expect tab.texts(css("#ranking .gain")) == ["0", "0", "0", "0"]

    confirm(v.cora, v.id("Abbey"))
    expect becomes_true(15s, () => {
      groups_in(tab) == ["+3|Bank|Co-op|Camp, Gym, Hall", "+1|Dairy|Estate|Clinic"]
    })

    expect tab.texts(css("#ranking .gain, #ranking .title"))[..2] == ["+2", "Bank"]

    answer(v.ann, v.id("Abbey"), :no)
    expect becomes_true(15s, () => groups_in(tab) == ["+1|Dairy|Estate|Clinic"])
    answer_for(v.ann, v.id("Dairy"), :no, [v.id("Tank")])
    expect becomes_true(15s, () => remarks_in(tab) == ["There are no groups to ask."])
    expect groups_in(tab) == []
  })
}

test "a tie goes to the smaller group, and a pair that no shelter needs isn't one" {
  play(() => {
    v = valley.build()
    record_test(v.ann, v.id("Bank Roof"), v.id("Gym"), worked: false)
    expect groups_in(v.bo.open_tab("/")) == [
      "+2|Abbey|Bank|Hall, School",
      "+3|Abbey|Bank|Co-op|Camp, Hall, School",
      "+1|Dairy|Estate|Clinic",
    ]

    record_test(v.ann, v.id("Bank Roof"), v.id("Hall"), worked: false)
    expect groups_in(v.bo.open_tab("/"))
      == ["+2|Abbey|Bank|Co-op|Camp, School", "+1|Dairy|Estate|Clinic"]
  })
}

fn farm_groups(count: Int) -> List<Text> {
  List.filled_by(count, i => "+2|Abbey|Farm {(i + 1).zero_pad(2)}|Gym, School")
}

test "a long ranking shows five groups, offers 20, and says that there are more" {
  play(() => {
    var v = valley.build()
    valley.add_farms(edit v, 25)
    tab = v.bo.open_tab("/")
    expect groups_in(tab) == first_two + farm_groups(3)
    tab.click("Show the first 20 groups")
    expect groups_in(tab) == first_two + farm_groups(18)
    expect remarks_in(tab) == ["There are more than 20 groups.", "Show fewer groups"]
  })
}

test "with just 20 groups, it doesn't say that there are more" {
  play(() => {
    var v = valley.build()
    valley.add_farms(edit v, 17)
    tab = v.bo.open_tab("/")
    tab.click("Show all 20 groups")
    expect groups_in(tab) == first_two + farm_groups(17) + ["+1|Dairy|Estate|Clinic"]
    expect remarks_in(tab) == ["Show fewer groups"]
  })
}

fn page_of(v: Book, owner: Str) -> BrowserTab { v.bo.open_tab("/owners/{v.id(owner)}") }

test "an owner's page has the groups that they're in, and each leads to its preview" {
  play(() => {
    v = valley.build()
    water = page_of(v, "Water")
    expect groups_in(water) == [] and remarks_in(water) == ["This owner isn't in any group."]

    bank = page_of(v, "Bank")
    expect groups_in(bank) == first_two and remarks_in(bank) == []
    answer(v.ann, v.id("Bank"), :yes)
    expect becomes_true(15s, () => bank.texts(css("#groups .badge")) == ["Said yes", "Said yes"])
    bank.click("Show Abbey, Bank and Co-op on the diagram")
    expect bank.texts(css("#diagram h2")) == ["If Abbey, Bank and Co-op say yes: 4 shelters gained"]
  })
}

test "an owner's first five groups come from the whole ranking" {
  play(() => {
    var v = valley.build()
    valley.add_farms(edit v, 25)
    expect groups_in(page_of(v, "Farm 25")) == ["+2|Abbey|Farm 25|Gym, School"]
    expect groups_in(page_of(v, "Estate")) == ["+1|Dairy|Estate|Clinic"]
    abbey = page_of(v, "Abbey")
    expect groups_in(abbey) == first_two + farm_groups(3)
    expect remarks_in(abbey) == ["There are more than 5 groups."]
  })
}

// Any one owner from each of three rows of 60 would connect Depot, which makes 216,000 groups.
fn crowded_valley() -> Book {
  var v = valley.build()
  valley.add_island(edit v)
  v.add_owner("Grid", ["Near pylon", "Far pylon"])
  answer(v.ann, v.id("Grid"), :yes)
  confirm(v.cora, v.id("Grid"))
  v.add_shelter("Depot")
  stops = ["HQ", "Near pylon", "Far pylon", "Depot"]
  for n in 0..180 {
    v.add_owner("Shop {n}", ["Roof {n}"])
    v.link([stops[n % 3], "Roof {n}", stops[n % 3 + 1]])
  }

  v
}

test "with too many groups, each screen says so, gives a route's advice, and goes on working" {
  set_time_limit(5m)
  play(() => {
    v = crowded_valley()
    v.link(["Tank", "Camp"])
    tab = v.bo.open_tab("/")
    too_many: List<Text> = ["This book has too many possible groups to work out."]
    expect groups_in(tab) == [] and remarks_in(tab) == too_many
    expect tab.texts(css("#cut-off small"))[0]
      == "Needs several agreements, such as with Abbey, Bank and Co-op"
    expect not tab.has_text(css("#cut-off"), "more than three")
    tab.click("Show Abbey on the diagram")
    expect tab.texts(css("#diagram h2")) == ["If Abbey says yes: 1 shelter gained"]

    tab.visit("/places/{v.id("Island")}")
    expect tab.texts(css("#status p"))
      == ["Needs several agreements, such as with Abbey, Bank, Co-op and Ferry"]
    tab.click("Bank")
    expect groups_in(tab) == [] and remarks_in(tab) == too_many
    expect remarks_in(page_of(v, "Water")) == ["This owner isn't in any group."]
  })
}
