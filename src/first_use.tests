// The example in README.md, click by click. If this has to change, so does that.
import test_tabs { BrowserTab, css, open_tab }
import server/scenarios
import ./helpers { sign_in_by_form }
import ./main { play }

with scenarios, test_tabs

fn add_named(tab: BrowserTab, button: Str, name: Str) {
  tab.click(button)
  tab.type("Name", name)
  tab.click("Add")
}

test "the first coordinator takes an empty book to a connected shelter, by the page alone" {
  play(() => {
    tab = open_tab("/")
    sign_in_by_form(tab, "admin", "a-password")
    add_named(tab, "Name headquarters", "Town Hall")
    tab.click("Shelters")
    add_named(tab, "Add a shelter", "Elm School")
    tab.click("Owners")
    add_named(tab, "Add an owner", "Mill Co")
    add_named(tab, "Add a site", "Mill Roof")
    tab.click("Links")
    for place in ["Town Hall", "Elm School"] {
      tab.click("Record a test")
      tab.type("From", "Mill Roof")
      tab.type("To", place)
      tab.click("Save the test")
    }

    tab.click("Network")
    expect not tab.is_visible(css("#first-steps"))
    expect tab.texts(css("h1")) == ["0 of 1 shelter connected"]
    expect tab.texts(css("#ranking :is(h2, .gain, .title, small)"))
      == ["Who to ask next", "+1", "Mill Co", "Elm School", "Unassigned"]

    tab.click(css("#ranking a", text: "Mill Co"))
    for target in ["Log an answer", "Yes", "Save the answer", "Network"] { tab.click(target) }
    expect tab.texts(css("#to-confirm :is(h2, .gain, .title)")) == ["Said yes", "+1", "Mill Co"]
    expect tab.texts(css("h1")) == ["0 of 1 shelter connected"]

    for target in ["Confirm Mill Co", "Confirm it"] { tab.click(target) }
    expect tab.texts(css("h1")) == ["1 of 1 shelter connected"]
  })
}
