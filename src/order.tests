// Stray spaces never change where a name comes in an order.
import test_tabs { BrowserTab, css }
import server/scenarios
import ./helpers { add_owner }
import ./main { play }
import ./valley { Valley }
import ./sheet

with scenarios, test_tabs

// Zion Church ties with Abbey, alone and in every group.
fn valley_with_zion() -> Valley {
  var v = Valley()
  v.add_owner(" Zion Church", ["Belfry"])
  for place in ["HQ", "School", "Bank Roof"] { v.link(["Belfry", place]) }
  v
}

test "a space in front of a name wins no tie, between owners or between groups" {
  play(() => {
    v = valley_with_zion()
    tab = v.ann.open_tab("/")
    expect tab.texts(css("#ranking .gain, #ranking .title"))[..4]
      == ["+1", "Abbey", "+1", "Zion Church"]
    expect tab.texts(css("#groups .gain, #groups .title"))[..6]
      == ["+3", "Abbey", "Bank", "+3", "Bank", "Zion Church"]

    tab.visit("/places/{v.id("Gym")}")
    expect tab.texts(css("#status a[href^='/owners/']")) == ["Abbey", "Bank"]
  })
}

test "nor does it come first on a visit sheet" {
  play(() => {
    v = valley_with_zion()
    plan = [" Zion Church", "Bank", "Abbey"].map(name => v.id(name))
    expect v.ann.send(Server.sheet.get(plan)).visits.map(it => it.owner.name)
      == ["Abbey", "Bank", " Zion Church"]
  })
}

test "the Owners screen ignores stray spaces, as it opens and when it's sorted" {
  play(() => {
    ann = valley_with_zion().ann
    for name in ["Old  Mill", "Old Barn"] { _ = add_owner(ann, name) }
    tab = ann.open_tab("/owners")
    if each(false, true) { tab.click(css("th button", text: "Owner")) }
    expect tab.texts(css("tbody a"))[5..] == ["Old Barn", "Old Mill", "Water", "Zion Church"]
  })
}
