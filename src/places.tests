import test_tabs { css }
import server/scenarios
import ./account { joined }
import ./main { play }

with scenarios

test "a volunteer adds shelters, which are listed by name" with test_tabs {
  play(() => {
    tab = joined("ann").open_tab("/shelters")
    expect tab.is_visible("No shelters are listed yet.")
    for name in ["Town Hall", "Elm School"] {
      tab.click("Add a shelter")
      tab.type("Name", name)
      tab.click("Add")
    }

    expect tab.texts(css("tbody td:first-child")) == ["Elm School", "Town Hall"]
  })
}

test "a place needs a name, and one that no other place has" with test_tabs {
  play(() => {
    ann = joined("ann")
    _ = ann.send(Server.places.add_shelter(Details { name: "Town Hall" }))
    tab = ann.open_tab("/shelters")
    tab.click("Add a shelter")
    tab.type("Name", " ")
    tab.click("Add")
    expect tab.is_visible("Enter a name of up to 80 characters.")
    tab.type("Name", "town hall ")
    tab.click("Add")
    expect tab.is_visible("“Town Hall” is already in the book.")
    expect ann.send(Server.places.shelters()).size == 1
  })
}
