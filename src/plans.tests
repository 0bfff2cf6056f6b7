// Trying several owners' yeses together on the diagram.
import test_tabs { BrowserTab, css }
import server/scenarios { becomes_true }
import ./helpers { add_to_plan, answer, answer_for, remove_owner, remove_place }
import ./main { play }
import ./valley

with scenarios, test_tabs

fn heading(tab: BrowserTab) -> Text { tab.texts(css("#diagram h2")).join("") }
fn gained(tab: BrowserTab) -> List<Text> { tab.texts(css(".node.shelter.gained .name")) }

fn take_out(tab: BrowserTab, name: Str) {
  at = tab.texts(css(".planned")).find(name) else panic("they aren't in the plan")
  tab.click(css("#plan .chip:nth-child({at + 1}) .chip-remove"))
}

fn plan_address(ids: [Text]) -> Text { "/?preview=yes" + ids.map(id => "&of={id}").join("") }

test "a plan in the address counts each owner once, and ignores one who isn't in the book" {
  play(() => {
    v = valley.build()
    tab = v.bo.open_tab(plan_address([v.id("Bank"), "gone", v.id("Abbey"), v.id("Bank")]))
    expect heading(tab) == "If Abbey and Bank say yes: 3 shelters gained"
    expect gained(tab) == ["Gym", "Hall", "School"]

    tab.visit(plan_address(["gone"]))
    expect heading(tab) == "The network today" and gained(tab) == []
    tab.visit(plan_address([]))
    expect heading(tab) == "The network today" and gained(tab) == []
  })
}

test "a plan doesn't count on a site that's refused or withdrawn, or on anyone else's yes" {
  play(() => {
    v = valley.build()
    answer(v.ann, v.id("Bank"), :yes)
    if each(false, true) { answer(v.ann, v.id("Dairy"), :yes) }
    answer_for(v.ann, v.id("Dairy"), :no, [v.id("Tank")])
    tab = v.bo.open_tab(plan_address([v.id("Abbey"), v.id("Dairy"), v.id("Estate")]))
    expect heading(tab) == "If Abbey, Dairy and Estate say yes: 1 shelter gained"
    expect tab.texts(css(".node.gained .name")) == ["Barn", "Lodge", "School", "Spire", "Tower"]
  })
}

test "a plan starts from today, outlasts a removed owner, and ends when nobody is left" {
  play(() => {
    v = valley.build()
    tab = v.bo.open_tab("/")
    for name in ["Estate", "Abbey", "Dairy"] { add_to_plan(tab, name) }
    expect heading(tab) == "If Abbey, Dairy and Estate say yes: 2 shelters gained"
    expect gained(tab) == ["Clinic", "School"]

    remove_place(v.cora, v.id("Lodge"))
    remove_owner(v.cora, v.id("Estate"))
    tab.reload()
    expect heading(tab) == "If Abbey and Dairy say yes: 1 shelter gained"
    expect gained(tab) == ["School"] and tab.texts(css(".planned")) == ["Abbey", "Dairy"]

    for name in ["Dairy", "Abbey"] { take_out(tab, name) }
    expect heading(tab) == "The network today" and tab.address() == "/"
  })
}

test "only the open owners who aren't in the plan are offered" {
  play(() => {
    v = valley.build()
    answer(v.ann, v.id("Bank"), :yes)
    answer(v.ann, v.id("Co-op"), :no)
    answer(v.ann, v.id("Estate"), :considering)
    answer_for(v.ann, v.id("Dairy"), :no, [v.id("Tank")])
    tab = v.bo.open_tab("/")
    tab.click("Show Abbey on the diagram")
    tab.press_in("Try a yes from", "down")
    expect tab.texts(css("[role=option]")) == ["Bank", "Dairy", "Estate"]
  })
}

test "a plan can start from a confirmation's preview, but not from a withdrawal's" {
  play(() => {
    v = valley.build()
    answer(v.ann, v.id("Abbey"), :yes)
    tab = v.bo.open_tab("/")
    tab.click("Show Abbey on the diagram")
    expect heading(tab) == "If Abbey is confirmed: 1 shelter gained"
    add_to_plan(tab, "Bank")
    expect heading(tab) == "If Abbey and Bank say yes: 3 shelters gained"

    tab.visit("/?preview=withdrawal&of={v.id("Tower")}")
    expect not tab.is_visible(css("#plan"))
  })
}

test "an owner who is added before the diagram has come doesn't undo the one before" {
  play(() => {
    tab = valley.build().bo.open_tab("/")
    tab.set_network(:offline)
    for name in ["Abbey", "Bank"] { add_to_plan(tab, name) }
    tab.set_network(:ok)
    expect becomes_true(20s, () => heading(tab) == "If Abbey and Bank say yes: 3 shelters gained")
  })
}

test "a group's preview grows into a plan, which can be sent, and which follows the book" {
  play(() => {
    var v = valley.build()
    valley.add_island(edit v)
    bo = v.bo.open_tab("/")
    expect bo.texts(css("#groups .gain")) == ["+3", "+4", "+1"]
    bo.click("Show Abbey, Bank and Co-op on the diagram")
    expect heading(bo) == "If Abbey, Bank and Co-op say yes: 4 shelters gained"
    expect bo.texts(css("#groups .shown .title")) == ["Abbey", "Bank", "Co-op"]
    add_to_plan(bo, "Ferry")
    ann = v.ann.open_tab(bo.address())
    for tab in [bo, ann] {
      expect heading(tab) == "If Abbey, Bank, Co-op and Ferry say yes: 5 shelters gained"
      expect gained(tab) == ["Camp", "Gym", "Hall", "Island", "School"]
      expect tab.texts(css("h1")) == ["0 of 6 shelters connected"]
    }

    take_out(bo, "Bank")
    expect heading(bo) == "If Abbey, Co-op and Ferry say yes: 1 shelter gained"
    expect gained(bo) == ["School"]

    answer(v.ann, v.id("Co-op"), :no)
    expect becomes_true(15s, () => gained(ann) == ["Gym", "Hall", "School"])
    expect heading(ann) == "If Abbey, Bank, Co-op and Ferry say yes: 3 shelters gained"
    expect ann.texts(css(".planned")) == ["Abbey", "Bank", "Co-op (no open site)", "Ferry"]
    for tab in [bo, ann] { expect tab.texts(css("h1")) == ["0 of 6 shelters connected"] }
  })
}

test "on a phone, groups and plans fit the screen, even with the longest name" {
  play(() => {
    var v = valley.build()
    long = "W".repeat(80)
    v.add_owner(long, ["Turret"])
    v.link(["Spire", "Turret", "Clinic"])
    tab = v.bo.open_tab("/owners/{v.id(long)}")
    tab.resize(360, 740)
    expect not tab.overflows_horizontally(css("#groups"))
    tab.click("Show Abbey and {long} on the diagram")
    expect 0.0 <= tab.bounding_box(css("#diagram h2")).y < 370.0
    add_to_plan(tab, "Bank")
    expect gained(tab) == ["Clinic", "Gym", "Hall", "School"]
    for part in ["#groups", "#plan", "main"] { expect not tab.overflows_horizontally(css(part)) }
    take_out(tab, long)
    expect heading(tab) == "If Abbey and Bank say yes: 3 shelters gained"
  })
}

// Whether it's all in a window that's 800 high, and below the bar that stays at the top.
fn is_in_sight(tab: BrowserTab, target: Str) -> Bool {
  (bar, box) = (tab.bounding_box(css(".shell > header")), tab.bounding_box(target))
  box.y >= max(0.0, bar.y + bar.height) and box.y + box.height <= 800.0
}

test "previewing a group brings a tall diagram's heading and plan into view" {
  set_time_limit(2m)
  play(() => {
    var v = valley.build()
    valley.add_farms(edit v, 25)
    (width, address) = each((1280, "/"), (390, "/"), (1280, "/owners/{v.id("Farm 03")}"))
    tab = v.ann.open_tab(address)
    tab.resize(width, 800)
    tab.scroll_by(css("h1"), 0.0, 600.0)
    if address == "/" { expect not is_in_sight(tab, css("#plan")) }

    tab.click("Show Abbey and Farm 03 on the diagram")
    expect heading(tab) == "If Abbey and Farm 03 say yes: 2 shelters gained"
    for target in [css("#diagram h2"), "Visit sheet", css("#plan")] {
      expect is_in_sight(tab, target)
    }
  })
}

test "a preview doesn't move a diagram that's all in view" {
  play(() => {
    tab = valley.build().ann.open_tab("/")
    tab.resize(1280, 800)
    before = tab.bounding_box(css("#diagram")).y
    tab.click("Show Abbey on the diagram")
    expect tab.bounding_box(css("#diagram")).y == before
  })
}
