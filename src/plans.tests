// Trying several owners' yeses together on the diagram.
import test_tabs { BrowserTab, css }
import server/scenarios
import ./helpers { answer, answer_for }
import ./main { play }
import ./valley { Valley }

with scenarios, test_tabs

fn heading(tab: BrowserTab) -> Text { tab.texts(css("#diagram h2")).join("") }
fn gained(tab: BrowserTab) -> List<Text> { tab.texts(css(".node.shelter.gained .name")) }

fn address_of(ids: [Text]) -> Text { "/?preview=yes" + ids.map(id => "&of={id}").join("") }

test "a plan in the address counts each owner once, and ignores one who isn't in the book" {
  play(() => {
    v = Valley()
    tab = v.bo.open_tab(address_of([v.id("Bank"), "gone", v.id("Abbey"), v.id("Bank")]))
    expect heading(tab) == "If Abbey and Bank say yes: 3 shelters gained"
    expect gained(tab) == ["Gym", "Hall", "School"]

    tab.visit(address_of(["gone"]))
    expect heading(tab) == "The network today" and gained(tab) == []
    tab.visit(address_of([]))
    expect heading(tab) == "The network today" and gained(tab) == []
  })
}

test "a plan doesn't count on a site that's refused or withdrawn, or on anyone else's yes" {
  play(() => {
    v = Valley()
    answer(v.ann, v.id("Bank"), :yes)
    if each(false, true) { answer(v.ann, v.id("Dairy"), :yes) }
    answer_for(v.ann, v.id("Dairy"), :no, [v.id("Tank")])
    tab = v.bo.open_tab(address_of([v.id("Abbey"), v.id("Dairy"), v.id("Estate")]))
    expect heading(tab) == "If Abbey, Dairy and Estate say yes: 1 shelter gained"
    expect tab.texts(css(".node.gained .name")) == ["Barn", "Lodge", "School", "Spire", "Tower"]
  })
}
