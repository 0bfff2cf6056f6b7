// Choosing a place or an owner by typing their name.
import test_tabs { BrowserTab, css }
import server/scenarios
import ./book { Book }
import ./helpers { add_shelter, listed_test }
import ./main { play }
import ./valley

with scenarios, test_tabs

fn offers(tab: BrowserTab, field: Str, typed: Str) -> List<Text> {
  tab.type(field, typed)
  tab.texts(css("[role=option]"))
}

fn take_first_offer(tab: BrowserTab, field: Str, typed: Str) {
  tab.type(field, typed)
  tab.press("arrowdown")
  tab.press("enter")
}

fn valley_with_a_mill() -> Book {
  var v = valley.build()
  _ = add_shelter(v.ann, "Gym 2")
  v.add_owner("Old  Mill", ["Old  Mill roof"])
  v
}

test "a place is offered whatever spaces are typed, or were saved" {
  play(() => {
    v = valley_with_a_mill()
    tab = v.ann.open_tab("/links")
    tab.click("Record a test")
    expect offers(tab, "From", "School ") == ["School"]
    expect offers(tab, "From", "Gym ") == ["Gym", "Gym 2"]
    expect offers(tab, "From", "Bank  Roof") == ["Bank Roof"]
    expect offers(tab, "From", "Old Mill roof") == ["Old Mill roof"]

    take_first_offer(tab, "From", "School ")
    take_first_offer(tab, "To", "Old Mill roof")
    tab.click("Save the test")
    expect listed_test(v.ann, v.id("School"), v.id("Old  Mill roof")) is not none
  })
}

test "so is an owner, for a new site and for a plan" {
  play(() => {
    address = each("/sites", "/")
    tab = valley_with_a_mill().ann.open_tab(address)
    if address == "/sites" { tab.click("Add a site") }
    expect offers(tab, css("[role=combobox]"), "Abbey ") == ["Abbey"]
    expect offers(tab, css("[role=combobox]"), " Old Mill ") == ["Old Mill"]
  })
}

test "a name that's typed in full needn't be picked, whatever its spaces" {
  play(() => {
    v = valley_with_a_mill()
    (typed, name) = each(
      ("Gym ", "Gym"),
      ("Gym\u{a0}", "Gym"),
      ("\u{3000}Gym", "Gym"),
      (" Bank  Roof", "Bank Roof"),
      ("Old Mill roof", "Old  Mill roof"),
      ("old  mill\u{a0}roof ", "Old  Mill roof"),
    )

    tab = v.ann.open_tab("/places/{v.id("Camp")}")
    tab.click("Record a test")
    tab.type("To", typed)
    tab.press("tab")
    tab.click("Save the test")
    expect listed_test(v.ann, v.id("Camp"), v.id(name)) is not none
  })
}
