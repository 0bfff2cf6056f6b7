// The answer form, while other people change the same owner's sites.
import test_tabs { BrowserTab, css }
import server/scenarios { wait }
import ./helpers { add_site, answer, answer_for, confirm, stages_of }
import ./main { play }
import ./overview
import ./valley { Valley }

with scenarios, test_tabs

fn boxes(tab: BrowserTab) -> List<Text> {
  List.filled_by(tab.count(css("[name=site_ids] label")), i => {
    tab.name_of(css("[name=site_ids] label:nth-of-type({i + 1}) input"))
  })
}

fn ticked(tab: BrowserTab) -> List<Text> { boxes(tab).filter(name => tab.is_checked(box(name))) }
fn box(name: Str) -> Text { test_tabs.role(:checkbox, name) }
fn label_of_no(tab: BrowserTab) -> Text { tab.name_of(css("[name=answer][value=no]")) }
fn warnings(tab: BrowserTab) -> List<Text> { tab.texts(css("dialog .alert.danger")) }
fn let_it_reach_the_screen() { wait(15s) }

// Saves twice, since the first is stopped. Returns the entries that the second adds.
fn save_after_a_change(tab: BrowserTab) -> List<Text> {
  before = tab.texts(css(".log p"))
  tab.click("Save the answer")
  expect tab.has_text(css("dialog[open]"), "has changed since")
    and tab.texts(css(".log p")) == before
  tab.click("Save the answer")
  expect not tab.is_visible("Save the answer")
  after = tab.texts(css(".log p"))
  after[..after.size - before.size]
}

test "a host that was unticked stays so, though it's withdrawn and confirmed again meanwhile" {
  play(() => {
    v = Valley()
    (dairy, tank) = (v.id("Dairy"), v.id("Tank"))
    for owner in [dairy, v.id("Estate")] {
      answer(v.ann, owner, :yes)
      confirm(v.cora, owner)
    }

    _ = add_site(v.ann, dairy, "Shed")
    tab = v.ann.open_tab("/owners/{dairy}")
    tab.click("Log an answer")
    for target in [box("Barn"), box("Tank"), "No"] { tab.click(target) }

    answer_for(v.cora, dairy, :no, [tank])
    let_it_reach_the_screen()
    answer_for(v.cora, dairy, :yes, [tank])
    confirm(v.cora, dairy)
    let_it_reach_the_screen()

    expect ticked(tab) == ["Shed"] and label_of_no(tab) == "No" and warnings(tab) == []
    expect save_after_a_change(tab) == ["Said no to Shed"]
    expect stages_of(v.ann, dairy) == [:confirmed, :declined, :confirmed]
    expect v.ann.send(Server.overview.get()).connected_count == 1
  })
}

test "a site that's added meanwhile arrives unticked, and the warning follows a ticked one" {
  play(() => {
    v = Valley()
    dairy = v.id("Dairy")
    tab = v.ann.open_tab("/owners/{dairy}")
    tab.click("Log an answer")
    for target in [box("Barn"), "No"] { tab.click(target) }

    _ = add_site(v.bo, dairy, "Loft")
    let_it_reach_the_screen()
    expect boxes(tab) == ["Barn", "Loft", "Tank"] and ticked(tab) == ["Tank"]

    answer_for(v.cora, dairy, :yes, [v.id("Tank")])
    confirm(v.cora, dairy)
    let_it_reach_the_screen()
    expect ticked(tab) == ["Tank"] and label_of_no(tab) == "No, withdraws"
    expect warnings(tab) == ["Every path through Tank goes as soon as you save this."]
    expect save_after_a_change(tab) == ["Withdrew Tank"]
    expect stages_of(v.ann, dairy) == [:not_asked, :not_asked, :withdrawn]

    tab.click("Log an answer")
    expect ticked(tab) == ["Barn", "Loft"]
  })
}
