// A name with stray spaces is shown without them, and is saved and sent back as it was typed.
// order.tests and pickers.tests cover sorting and finding one.
import test_tabs { css }
import server/scenarios
import ./helpers { correct_place, listed_test, owner_page, rename_self }
import ./main { play }
import ./valley

with scenarios, test_tabs

const zion = " Zion  Church"
const ann_lee = "  Ann   Lee "

test "an avatar has the right initials wherever it's drawn" {
  play(() => {
    v = valley.build()
    rename_self(v.ann, each(ann_lee, "\u{a0}Ann\u{3000}Lee"))
    tab = v.ann.open_tab("/owners/{v.id("Abbey")}")
    expect tab.texts(css("header .avatar")) == ["AL"]
    expect tab.texts(css("#volunteer .avatar")) == ["AL"]
    expect v.cora.open_tab("/people").texts(css("main .avatar")) == ["C", "AL", "B"]
  })
}

test "a form opens with the name as it was typed, and saves it so" {
  play(() => {
    var v = valley.build()
    v.add_owner(zion, ["Belfry"])
    rename_self(v.ann, ann_lee)
    tab = v.ann.open_tab("/account")
    expect tab.value("Your name, and call sign if you have one") == ann_lee

    tab.visit("/owners/{v.id(zion)}")
    tab.click("Edit")
    expect tab.value("Name") == zion
    tab.type("Phone", "555-0100")
    tab.click("Save")
    saved = owner_page(v.ann, v.id(zion)).details else panic("this owner is Ann's")
    expect saved.name == zion and saved.phone == "555-0100"
  })
}

test "a test is removed at the first try, though its place and its recorder have stray spaces" {
  play(() => {
    var v = valley.build()
    v.add_owner(zion, ["Belfry"])
    rename_self(v.ann, ann_lee)
    v.link(["Belfry", "HQ"])
    correct_place(v.cora, v.id("Belfry"), name: " Old  Belfry ")
    tab = v.ann.open_tab("/links")
    tab.click(css("tbody button[aria-label*=Belfry]"))
    tab.click("Remove it")
    expect listed_test(v.ann, v.id("Belfry"), v.id("HQ")) is none
  })
}
