import test_tabs { css }
import server/scenarios
import ./book { Book }
import ./main { play }
import ./valley

with scenarios, test_tabs

// Expects this advice on the shelter's own page, the list of shelters and the Network screen.
fn expect_advice(v: Book, shelter: Str, advice: Str) {
  tab = v.bo.open_tab("/places/{v.id(shelter)}")
  expect tab.texts(css("#status p")) == [advice]
  for (address, names, texts) in [
    ("/shelters", ".place-cell a", ".outlook"),
    ("/", "#cut-off .title", "#cut-off small"),
  ] {
    tab.visit(address)
    row = tab.texts(css(names)).find(shelter) else panic("the shelter isn't listed")
    expect tab.texts(css(texts))[row] == advice
  }
}

test "a shelter's advice names the smallest group, even if its route is longer" {
  play(() => {
    v = valley.build()
    expect_advice(v, "Camp", "Needs several agreements, such as with Abbey, Bank and Co-op")
    v.link(["Tank", "Camp"])
    expect_advice(v, "Camp", "Needs several agreements, such as with Dairy and Estate")
    tab = v.bo.open_tab("/")
    expect tab.texts(css("#groups .gain")) == ["+3", "+4", "+2"]
    expect tab.texts(css("#groups li:nth-child(3) .title")) == ["Dairy", "Estate"]
  })
}

test "of groups of one size, it names the highest ranked, even one that's beyond the first 20" {
  play(() => {
    var v = valley.build()
    valley.add_farms(edit v, 25)
    expect_advice(v, "Gym", "Needs several agreements, such as with Abbey and Bank")
    expect_advice(v, "Clinic", "Needs several agreements, such as with Dairy and Estate")
  })
}

const over_three = "Needs several agreements (more than three), such as with"

test "if no group would do, it names the owners on a shortest open route" {
  play(() => {
    var v = valley.build()
    valley.add_island(edit v)
    expect_advice(v, "Island", "{over_three} Abbey, Bank, Co-op and Ferry")
  })
}

test "those owners are in the route's order, once each, without the hosts that it has already" {
  play(() => {
    var v = valley.build()
    v.add_owner("Zoo", ["Aviary"])
    v.add_owner("Brewery", ["Chimney"])
    v.add_shelter("Hut")
    v.link(["Tank", "Aviary", "Chimney", "Hut"])
    expect_advice(v, "Hut", "{over_three} Dairy, Estate, Zoo and Brewery")
  })
}
