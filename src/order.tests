// The order of names, which stray spaces never change.
import random
import test_tabs { BrowserTab, css }
import unicode
import server/scenarios { wait }
import ./account
import ./book { Book }
import ./directory
import ./helpers {
  add_owner, answer, assign, confirm, correct_owner, correct_place, id_of, record_test, rename_self,
}
import ./main { play }
import ./valley
import ./owners
import ./sheet

with scenarios, test_tabs

test "Farm 2 comes before Farm 10, except in a shelter's advice" {
  play(() => {
    var v = valley.build()
    answer(v.ann, v.id("Abbey"), :yes)
    confirm(v.cora, v.id("Abbey"))
    for number in each([2, 10], [10, 2]) {
      v.add_owner("Farm {number}", ["Field {number}"])
      v.link(["Spire", "Field {number}", "Gym"])
    }

    tab = v.ann.open_tab("/")
    expect tab.texts(css("#ranking .gain, #ranking .title"))[..6]
      == ["+2", "Bank", "+1", "Farm 2", "+1", "Farm 10"]

    tab.visit("/places/{v.id("Gym")}")
    expect tab.texts(css("#status p")) == ["Needs a yes from Bank, Farm 10 or Farm 2"]

    tab.visit("/?preview=yes&of={v.id("Farm 10")}&of={v.id("Farm 2")}")
    expect tab.texts(css("#diagram h2")) == ["If Farm 2 and Farm 10 say yes: 1 shelter gained"]
    tab.click("Visit sheet")
    expect tab.texts(css(".visit h2")) == ["Farm 2", "Farm 10"]
  })
}

// Zion Church ties with Abbey, alone and in every group.
fn valley_with_zion() -> Book {
  var v = valley.build()
  v.add_owner(" Zion Church", ["Belfry"])
  for place in ["HQ", "School", "Bank Roof"] { v.link(["Belfry", place]) }
  v
}

test "a space in front of a name wins no tie, between owners or between groups" {
  play(() => {
    v = valley_with_zion()
    tab = v.ann.open_tab("/")
    expect tab.texts(css("#ranking .gain, #ranking .title"))[..4]
      == ["+1", "Abbey", "+1", "Zion Church"]
    expect tab.texts(css("#groups .gain, #groups .title"))[..6]
      == ["+3", "Abbey", "Bank", "+3", "Bank", "Zion Church"]

    tab.visit("/places/{v.id("Gym")}")
    expect tab.texts(css("#status a[href^='/owners/']")) == ["Abbey", "Bank"]
  })
}

test "nor does it come first on a visit sheet" {
  play(() => {
    v = valley_with_zion()
    plan = [" Zion Church", "Bank", "Abbey"].map(name => v.id(name))
    expect v.ann.send(Server.sheet.get(plan)).visits.map(it => it.owner.name)
      == ["Abbey", "Bank", " Zion Church"]
  })
}

test "the Owners screen ignores stray spaces, as it opens and when it's sorted" {
  play(() => {
    ann = valley_with_zion().ann
    for name in ["Old  Mill", "Old Barn"] { _ = add_owner(ann, name) }
    tab = ann.open_tab("/owners")
    if each(false, true) { tab.click(css("th button", text: "Owner")) }
    expect tab.texts(css("tbody a"))[5..] == ["Old Barn", "Old Mill", "Water", "Zion Church"]
  })
}

// ## Every screen, with any spaces in any names

// Names of each kind share their first word, and tie for every place in a ranking.
fn valley_with_ties() -> Book {
  var v = valley.build()
  v.add_owner("Old Mill", ["Old Mill roof", "Old Mill loft"])
  v.add_owner("Old Barn", ["Old Barn roof"])
  for site in ["Old Mill roof", "Old Barn roof"] { v.link(["HQ", site, "Bank Roof"]) }
  record_test(v.bo, v.id("Old Mill loft"), v.id("Gym"))
  record_test(v.cora, v.id("Old Barn roof"), v.id("Hall"))
  assign(v.cora, v.id("Bank"), id_of(v.bo))
  for name in ["Dairy", "Estate"] { answer(v.ann, v.id(name), :yes) }
  v
}

fn with_stray_spaces(name: Str, edit dice: random.Rng) -> Text {
  gaps = ["", " ", "  ", "\t", "\u{a0}"]
  (start, end) = (gaps[dice.below(gaps.size)], gaps[dice.below(gaps.size)])
  "{start}{name.replace(" ", gaps[1 + dice.below(gaps.size - 1)])}{end}"
}

fn add_stray_spaces(v: Book, edit dice: random.Rng) {
  for place in v.cora.send(Server.directory.names()) {
    correct_place(v.cora, place.id, name: with_stray_spaces(place.name, edit dice))
  }

  for owner in v.cora.send(Server.owners.names()) {
    correct_owner(v.cora, owner.id, name: with_stray_spaces(owner.name, edit dice))
  }

  for person in [v.cora, v.ann, v.bo] {
    rename_self(person, with_stray_spaces(person.send(Server.account.me()).name, edit dice))
  }
}

// Each table's address, and its columns that have names.
const tables: List<(Text, List<Text>)> = [
  ("/owners", ["Owner", "Volunteer"]),
  ("/sites", ["Site", "Owner"]),
  ("/shelters", ["Shelter"]),
  ("/links", ["Between", "And", "Recorded by"]),
]

// The text of every screen, and of each table as it's sorted and searched, with no spaces at all.
fn read_screens(v: Book) -> List<Text> {
  tab = v.cora.open_tab("/")
  var read =
    List.filled_by(tab.count(css(".edge")), i => { tab.name_of(css(".edge:nth-child({i + 1})")) })

  expect not read.is_empty()
  plan = ["Old Mill", "Old Barn", "Bank", "Dairy"].map(name => "of={v.id(name)}").join("&")
  pages = ["/owners/{v.id("Old Mill")}", "/places/{v.id("Gym")}", "/places/{v.id("Bank Roof")}"]
  for address in pages[..] + ["/?preview=yes&{plan}", "/sheet?{plan}"] {
    tab.visit(address)
    read.extend(tab.texts(css("main")))
  }

  for (address, columns) in tables {
    tab.visit(address)
    read.extend(tab.texts(css("tbody")))
    for column in columns {
      tab.click(css("th button", text: column))
      read.extend(tab.texts(css("tbody")))
    }

    tab.type(css("input[type=search]"), " old  mill ")
    wait(1s)
    read.extend(tab.texts(css("main .panel")))
  }

  read.map(text => unicode.words(text).join(""))
}

// Each run is slow, and draws for some thirty names, so a few seeds do.
test "every screen reads the same, whatever stray spaces the names have" {
  set_time_limit(5m)
  play(() => {
    var dice = random.new(each(0..8))
    v = valley_with_ties()
    tidy = read_screens(v)
    add_stray_spaces(v, edit dice)
    for i, text in read_screens(v) { expect text == tidy[i] }
  })
}
