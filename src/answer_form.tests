// The answer form, while other people change the same owner's sites.
import random
import test_tabs { BrowserTab, css }
import server/scenarios { TestClient, wait }
import ../share/stages { Answer }
import ./answers { Site }
import ./helpers {
  add_owner, add_site, answer, answer_for, confirm, connected_count, coordinator, correct_place,
  joined, owner_page, remove_place, stages_of, standing,
}
import ./main { play }
import ./valley

with scenarios, test_tabs

fn boxes(tab: BrowserTab) -> List<Text> {
  List.filled_by(tab.count(css("[name=site_ids] label")), i => {
    tab.name_of(css("[name=site_ids] label:nth-of-type({i + 1}) input"))
  })
}

fn ticked(tab: BrowserTab) -> List<Text> { boxes(tab).filter(name => tab.is_checked(box(name))) }
fn box(name: Str) -> Text { test_tabs.role(:checkbox, name) }
fn label_of_no(tab: BrowserTab) -> Text { tab.name_of(css("[name=answer][value=no]")) }
fn warnings(tab: BrowserTab) -> List<Text> { tab.texts(css("dialog .alert.danger")) }
fn let_it_reach_the_screen() { wait(15s) }

// Saves twice, since the first is stopped. Returns the entries that the second adds.
fn save_after_a_change(tab: BrowserTab) -> List<Text> {
  before = tab.texts(css(".log p"))
  tab.click("Save the answer")
  expect tab.has_text(css("dialog[open]"), "has changed since")
    and tab.texts(css(".log p")) == before
  tab.click("Save the answer")
  expect not tab.is_visible("Save the answer")
  after = tab.texts(css(".log p"))
  after[..after.size - before.size]
}

test "a host that was unticked stays so, though it's withdrawn and confirmed again meanwhile" {
  play(() => {
    v = valley.build()
    (dairy, tank) = (v.id("Dairy"), v.id("Tank"))
    for owner in [dairy, v.id("Estate")] {
      answer(v.ann, owner, :yes)
      confirm(v.cora, owner)
    }

    _ = add_site(v.ann, dairy, "Shed")
    tab = v.ann.open_tab("/owners/{dairy}")
    tab.click("Log an answer")
    for target in [box("Barn"), box("Tank"), "No"] { tab.click(target) }

    answer_for(v.cora, dairy, :no, [tank])
    let_it_reach_the_screen()
    answer_for(v.cora, dairy, :yes, [tank])
    confirm(v.cora, dairy)
    let_it_reach_the_screen()

    expect ticked(tab) == ["Shed"] and label_of_no(tab) == "No" and warnings(tab) == []
    expect save_after_a_change(tab) == ["Said no to Shed"]
    expect stages_of(v.ann, dairy) == [:confirmed, :declined, :confirmed]
    expect connected_count(v.ann) == 1
  })
}

test "a site that's added meanwhile arrives unticked, and the warning follows a ticked one" {
  play(() => {
    v = valley.build()
    dairy = v.id("Dairy")
    tab = v.ann.open_tab("/owners/{dairy}")
    tab.click("Log an answer")
    for target in [box("Barn"), "No"] { tab.click(target) }

    _ = add_site(v.bo, dairy, "Loft")
    let_it_reach_the_screen()
    expect boxes(tab) == ["Barn", "Loft", "Tank"] and ticked(tab) == ["Tank"]

    answer_for(v.cora, dairy, :yes, [v.id("Tank")])
    confirm(v.cora, dairy)
    let_it_reach_the_screen()
    expect ticked(tab) == ["Tank"] and label_of_no(tab) == "No, withdraws"
    expect warnings(tab) == ["Every path through Tank goes as soon as you save this."]
    expect save_after_a_change(tab) == ["Withdrew Tank"]
    expect stages_of(v.ann, dairy) == [:not_asked, :not_asked, :withdrawn]

    tab.click("Log an answer")
    expect ticked(tab) == ["Barn", "Loft"]
  })
}

// ## Any clicks, among any changes

type Change = answer | confirm | add | rename | remove

// `name` is a new one. The owner always keeps a site.
fn make(change: Change, cora: TestClient, owner_id: Str, name: Str, edit dice: random.Rng) {
  sites = standing(cora, owner_id).sites
  id = sites[dice.below(sites.size)].id
  match change {
    :answer => answer_for(cora, owner_id, Answer.all[dice.below(Answer.all.size)], [id])
    :confirm => {
      answer_for(cora, owner_id, :yes, [id])
      if stages_of(cora, owner_id).has(:agreed) { confirm(cora, owner_id) }
    }
    :add => _ = add_site(cora, owner_id, name)
    :rename => correct_place(cora, id, name: name)
    :remove => if sites.size > 1 { remove_place(cora, id) }
  }
}

// `chosen` is the sites that should be ticked, as they are now, and the form's answer is no.
fn expect_form_to_show(tab: BrowserTab, chosen: [Site]) {
  expect ticked(tab) == chosen.map(site => site.name)
  has_yes = chosen.any(site => site.stage is :agreed | :confirmed)
  expect label_of_no(tab) == if has_yes { "No, withdraws" } else { "No" }

  hosts = chosen.filter(site => site.stage is :confirmed).map(site => site.name)
  warning = warnings(tab).join("")
  expect warning.is_empty() == hosts.is_empty()
  expect boxes(tab).filter(name => warning.contains(name)) == hosts
}

test "only its user ticks a box, and the form warns of and saves just what's ticked" (seed: Int) {
  set_time_limit(5m)
  play(() => {
    var dice = random.new(seed)
    (cora, ann) = (coordinator(), joined("ann"))
    mill = add_owner(ann, "Mill Co")
    for name in ["Roof", "Shed", "Tank"] { _ = add_site(ann, mill, name) }
    for _ in 0..3 { make(Change.all[dice.below(2)], cora, mill, "", edit dice) }

    tab = ann.open_tab("/owners/{mill}")
    tab.click("Log an answer")
    tab.click(css("[name=answer][value=no]"))
    var sites = standing(ann, mill).sites
    var ids = Set.of(sites.filter(site => ticked(tab).has(site.name)).map(site => site.id))
    for step in 0..10 {
      if dice.below(3) == 0 {
        site = sites[dice.below(sites.size)]
        tab.click(box(site.name))
        if ids.has(site.id) { _ = ids.swap_remove(site.id) } else { ids.add(site.id) }
      } else {
        name = "{["Attic", "Silo", "Vane"][dice.below(3)]} {step}"
        make(Change.all[dice.below(Change.all.size)], cora, mill, name, edit dice)
        let_it_reach_the_screen()
        sites = standing(ann, mill).sites
      }

      expect_form_to_show(tab, sites.filter(site => ids.has(site.id)))
    }

    (shown, before) = (ticked(tab), owner_page(ann, mill).log.size)
    for _ in 0..2 {
      if tab.is_visible("Save the answer") { tab.click("Save the answer") }
    }

    log = owner_page(ann, mill).log
    expect log[..log.size - before].flat_map(entry => entry.site_names).sorted() == shown
  })
}
