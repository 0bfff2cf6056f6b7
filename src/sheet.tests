// The visit sheet, with its ticket's cases.
import calls { Edit, Seen }
import test_tabs { BrowserTab, css }
import server/scenarios { TestClient, becomes_true }
import ./account
import ./helpers { add_owner, add_shelter, add_site, answer, answer_for, owner_page, remove_place }
import ./main { play }
import ./places
import ./valley { Valley }

with scenarios, test_tabs

// The valley, with a few contact details and addresses.
fn book() -> Valley {
  v = Valley()
  _ = v.cora.send(Server.account.rename(Edit.of("Coordinator", "Cora")))
  correct_owner(v, owners.Details {
    name: "Abbey",
    person: "Sister Joan",
    phone: "555-0101",
    email: "joan@abbey.example",
  })

  correct_owner(v, owners.Details { name: "Bank", phone: "555-0102" })
  set_address(v, "Spire", "1 Church Lane")
  set_address(v, "Bank Roof", "2 High Street")
  v
}

fn correct_owner(v: Valley, details: owners.Details) {
  blank = owners.Details { name: details.name }
  _ = v.ann.send(Server.owners.update(v.id(details.name), Edit.of(blank, details)))
}

fn set_address(v: Valley, name: Str, address: Str) {
  change = Edit.of(places.Details { name }, places.Details { name, address })
  _ = v.ann.send(Server.places.update(v.id(name), change))
}

fn open_sheet(v: Valley, by: TestClient, names: [Str]) -> BrowserTab {
  by.open_tab("/sheet?" + names.map(name => "of={v.id(name)}").join("&"))
}

fn outcome_on(tab: BrowserTab) -> Text { tab.texts(css("#outcome")).join("") }

// Each entry's name and then its lines, with bars between them.
fn entries(tab: BrowserTab) -> List<Text> {
  List.filled_by(tab.count(css(".visit")), i => {
    tab.texts(css(".visit:nth-child({i + 1}) :is(h2, dd)")).join(" | ")
  })
}

test "a sheet lists each open site, and follows a no for one of them" {
  play(() => {
    v = book()
    tab = open_sheet(v, v.ann, ["Dairy", "Estate"])
    expect outcome_on(tab) == "A yes from Dairy and Estate would connect 1 more shelter: Clinic."
    expect entries(tab)
      == ["Dairy | Ann | Barn Not asked | Tank Not asked", "Estate | Ann | Lodge Not asked"]

    answer_for(v.cora, v.id("Dairy"), :no, [v.id("Tank")], "The tank is rusting")
    expect becomes_true(15s, () => entries(tab)[0] == "Dairy | Ann | Barn Not asked")
    expect outcome_on(tab) == "A yes from Dairy and Estate would connect no more shelters for now."
  })
}

test "a sheet has no site that's confirmed, refused or withdrawn" {
  play(() => {
    v = book()
    answer(v.ann, v.id("Abbey"), :considering)
    answer(v.ann, v.id("Bank"), :yes)
    answer(v.ann, v.id("Co-op"), :no)
    answer(v.ann, v.id("Estate"), :yes)
    answer(v.ann, v.id("Estate"), :no)
    expect entries(open_sheet(v, v.ann, ["Water", "Estate", "Co-op", "Bank", "Abbey"])) == [
      "Abbey | Ann | Spire, 1 Church Lane Thinking it over",
      "Bank | Ann | Bank Roof, 2 High Street Yes, to be confirmed",
      "Co-op | Ann | no open site",
      "Estate | Ann | no open site",
      "Water | Ann | no open site",
    ]
  })
}

test "a sheet counts a repeated owner once, and ignores one who has been removed" {
  play(() => {
    v = book()
    tab = open_sheet(v, v.ann, ["Abbey", "Estate", "Abbey"])
    expect tab.texts(css(".visit h2")) == ["Abbey", "Estate"]
    expect outcome_on(tab) == "A yes from Abbey and Estate would connect 1 more shelter: School."

    remove_place(v.cora, v.id("Lodge"))
    dossier = owner_page(v.cora, v.id("Estate")).dossier else panic("a coordinator gets one")
    v.cora.send(Server.owners.remove(Seen.of(dossier)))
    expect becomes_true(15s, () => tab.texts(css(".visit h2")) == ["Abbey"])
    expect outcome_on(tab) == "A yes from Abbey would connect 1 more shelter: School."

    for empty in [open_sheet(v, v.ann, ["Estate"]), open_sheet(v, v.ann, [])] {
      expect empty.is_visible("There's nobody to visit.")
      expect outcome_on(empty) == "" and entries(empty) == []
    }
  })
}
