import test_tabs { BrowserTab, css }
import server/scenarios
import ./helpers { record_test }
import ./main { play }
import ./town

with scenarios, test_tabs

fn names(tab: BrowserTab, signal: Signal) -> List<Text> {
  tab.texts(css(".node.{signal.name} .name"))
}

fn links(tab: BrowserTab, signal: Signal) -> List<Text> {
  edges: Text = ".edge.{signal.name}"
  List
    .filled_by(tab.count(css(".edge")), i => "{edges}:nth-child({i + 1})")
    .filter(edge => tab.count(css(edge)) == 1)
    .map(edge => tab.attribute(css(edge), "aria-label") else "")
    .sorted()
}

test "the diagram has every place and working link, and lights those that carry messages" {
  play(() => {
    t = town.build()
    record_test(t.ann, t.id("Civic Center"), t.id("Elm School"))
    tab = t.cora.open_tab("/")
    expect tab.texts(css(".node span")).chunks(2).map(parts => parts.join(": ")) == [
      "Town Hall: Headquarters",
      "Civic Center: Connected",
      "Clinic roof: To be confirmed",
      "Elm School: Connected",
      "Fairgrounds: Cut off",
      "Ferry mast: Not asked",
      "Fire lookout: Host, out of reach",
      "Hotel roof: Declined",
      "Island Hall: Cut off",
      "Mill office: Thinking it over",
      "Mill silo: Thinking it over",
      "Pine Camp: Cut off",
      "Quarry Lodge: Cut off",
      "Ridge Chapel: Cut off",
      "Riverside Gym: Cut off",
      "Senior Center: Cut off",
      "Spire: Not asked",
      "Water tower: Confirmed host",
    ]
    expect names(tab, :on) == ["Town Hall", "Civic Center", "Elm School", "Water tower"]
    expect links(tab, :on)
      == ["Civic Center and Town Hall", "Elm School and Water tower", "Town Hall and Water tower"]
    expect links(tab, :off).size == 14 and links(tab, :off).has("Civic Center and Elm School")
  })
}

test "a link is drawn from one place's box to the other's, and a box opens its place" {
  play(() => {
    tab = town.build().cora.open_tab("/")
    (from, to) = (box_of(tab, "Spire"), box_of(tab, "Ferry mast"))
    line = tab.bounding_box(css(`.edge[aria-label="Ferry mast and Spire"]`))
    expect is_near(line.x, from.x + from.width) and is_near(line.x + line.width, to.x)
    expect is_near(line.y, to.y + to.height / 2.0)
    expect is_near(line.y + line.height, from.y + from.height / 2.0)

    tab.click(css(`.node[data-tip="Spire"]`))
    expect tab.texts(css("h1")) == ["Spire"]
  })
}

fn box_of(tab: BrowserTab, name: Str) -> test_tabs.BoundingBox {
  tab.bounding_box(css(".node[data-tip=\"{name}\"]"))
}

// A line's own thickness is allowed for.
fn is_near(a: F64, b: F64) -> Bool { (a - b).abs() < 3.0 }

test "a preview of a yes shows what it would open, and saves nothing" {
  play(() => {
    tab = town.build().bo.open_tab("/")
    tab.click("Show Valley Mill on the diagram")
    expect tab.texts(css("#diagram h2")) == ["If Valley Mill says yes: 3 shelters gained"]
    expect names(tab, :gained)
      == ["Fire lookout", "Mill silo", "Pine Camp", "Ridge Chapel", "Riverside Gym"]
    expect links(tab, :gained) == [
      "Fire lookout and Mill silo",
      "Fire lookout and Pine Camp",
      "Fire lookout and Ridge Chapel",
      "Mill silo and Riverside Gym",
      "Mill silo and Water tower",
    ]
    expect tab.texts(css("h1")) == ["2 of 9 shelters connected"]

    tab.click("Show County Clinic on the diagram")
    expect tab.texts(css("#diagram h2")) == ["If County Clinic is confirmed: 1 shelter gained"]
    tab.click("Show County Clinic on the diagram")
    expect tab.texts(css("#diagram h2")) == ["The network today"] and tab.address() == "/"
  })
}

test "a host's screen leads to a preview of its withdrawal" {
  play(() => {
    t = town.build()
    tab = t.bo.open_tab("/places/{t.id("Water tower")}")
    tab.click("See it on the diagram")
    expect tab.texts(css("#diagram h2")) == ["If Water tower is withdrawn: 1 shelter cut off"]
    expect names(tab, :lost) == ["Elm School", "Water tower"]
    expect links(tab, :lost) == ["Elm School and Water tower", "Town Hall and Water tower"]
    tab.click("Back to today")
    expect names(tab, :lost) == []

    tab.visit("/?preview=withdrawal&of=gone")
    expect tab.texts(css("#diagram h2")) == ["The network today"]
  })
}

test "pointing at a place picks out its links" {
  play(() => {
    tab = town.build().bo.open_tab("/")
    tab.hover(css(`.node[data-tip="Spire"]`))
    expect tab.count(css(".edge:not(.faded)")) == 3
    tab.hover(css("h1"))
    expect tab.count(css(".edge.faded")) == 0
  })
}
