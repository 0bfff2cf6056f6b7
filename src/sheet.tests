// The visit sheet: whom to call and where to go, and who may see what of that.
import test_tabs { BrowserTab, css }
import server/scenarios { TestClient, becomes_true, kill, start, wait }
import ./book { Book }
import ./helpers {
  add_owner, add_shelter, add_site, add_to_plan, answer, answer_for, assign, confirm, correct_owner,
  correct_place, id_of, remove_owner, remove_place, rename_self,
}
import ./main { play }
import ./valley

with scenarios, test_tabs

// The valley, with a few contact details and addresses.
fn valley_with_details() -> Book {
  v = valley.build()
  rename_self(v.cora, "Cora")
  correct_owner(
    v.ann,
    v.id("Abbey"),
    person: "Sister Joan",
    phone: "555-0101",
    email: "joan@abbey.example",
  )
  correct_owner(v.ann, v.id("Bank"), phone: "555-0102")
  correct_place(v.ann, v.id("Spire"), address: "1 Church Lane")
  correct_place(v.ann, v.id("Bank Roof"), address: "2 High Street")
  v
}

fn open_sheet(v: Book, by: TestClient, names: [Str]) -> BrowserTab {
  by.open_tab("/sheet?" + names.map(name => "of={v.id(name)}").join("&"))
}

fn outcome_on(tab: BrowserTab) -> Text { tab.texts(css("#outcome")).join("") }

// Each entry's name and then its lines, with bars between them.
fn entries(tab: BrowserTab) -> List<Text> {
  List.filled_by(tab.count(css(".visit")), i => {
    tab.texts(css(".visit:nth-child({i + 1}) :is(h2, dd:not(:has(.notes)), .notes, small)"))
      .join(" | ")
  })
}

const abbey_contact = "Abbey | Ann | Sister Joan | 555-0101 | joan@abbey.example"

const abbey_and_bank: List<Text> = [
  "{abbey_contact} | Spire, 1 Church Lane Not asked | No notes yet",
  "Bank | Ann | 555-0102 | Bank Roof, 2 High Street Not asked | No notes yet",
]

test "a sheet has whom to call and where to go, after a reload too, and for a coordinator" {
  play(() => {
    v = valley_with_details()
    tab = v.ann.open_tab("/")
    tab.click("Show Abbey and Bank on the diagram")
    tab.click("Visit sheet")
    expect entries(tab) == abbey_and_bank
    tab.reload()
    for it in [tab, v.cora.open_tab(tab.address())] {
      expect outcome_on(it)
        == "A yes from Abbey and Bank would connect 3 more shelters: Gym, Hall, School."
      expect entries(it) == abbey_and_bank
    }
  })
}

test "an entry has just the latest note, which outlasts a newer entry and a confirmation" {
  play(() => {
    v = valley_with_details()
    answer(v.ann, v.id("Abbey"), :considering, "Must ask the trustees")
    wait(24h)
    answer(v.cora, v.id("Abbey"), :yes, "Wants the mast painted gray")
    wait(24h)
    answer(v.ann, v.id("Abbey"), :yes)
    tab = open_sheet(v, v.ann, ["Abbey", "Bank"])
    note = "Wants the mast painted gray | Cora, Mar 2, 2027"
    expect entries(tab)
      == ["{abbey_contact} | Spire, 1 Church Lane Yes, to be confirmed | {note}", abbey_and_bank[1]]

    confirm(v.cora, v.id("Abbey"))
    expect becomes_true(15s, () => entries(tab)[0] == "{abbey_contact} | no open site | {note}")
    expect outcome_on(tab) == "A yes from Abbey and Bank would connect 2 more shelters: Gym, Hall."
  })
}

test "a note's date is the network's, wherever the sheet is read" {
  play(() => {
    kill()
    start(["TIME_ZONE=Pacific/Honolulu"])  // where it's still the evening before
    v = valley_with_details()
    answer(v.ann, v.id("Co-op"), :considering, "Ring back")
    expect entries(open_sheet(v, v.ann, ["Co-op"]))
      == ["Co-op | Ann | Silo Thinking it over | Ring back | Ann, Feb 28, 2027"]
  })
}

test "a coordinator's sheet has everyone's contact details, and a volunteer's just their own" {
  play(() => {
    var v = valley_with_details()
    v.ids["Ferry"] = add_owner(v.bo, "Ferry", phone: "555-0107")
    v.ids["Mast"] = add_site(v.bo, v.id("Ferry"), "Mast")
    v.ids["Island"] = add_shelter(v.bo, "Island")
    v.link(["Silo", "Mast", "Island"])
    ferry = "Ferry | Bo | 555-0107 | Mast Not asked | No notes yet"
    alone = open_sheet(v, v.bo, ["Ferry"])
    expect outcome_on(alone) == "A yes from Ferry would connect no more shelters for now."
    expect entries(alone) == [ferry]

    v.ids["Grange"] = add_owner(v.cora, "Grange")
    _ = add_site(v.cora, v.id("Grange"), "Loft")
    cora = v.cora.open_tab("/")
    for name in ["Grange", "Ferry", "Co-op", "Bank", "Abbey"] { add_to_plan(cora, name) }
    cora.click("Visit sheet")
    expect entries(cora)
      == abbey_and_bank + [
        "Co-op | Ann | Silo Not asked | No notes yet",
        ferry,
        "Grange | Unassigned | Loft Not asked | No notes yet",
      ]

    answer(v.ann, v.id("Abbey"), :considering, "The key is under the mat")
    bo = v.bo.open_tab(cora.address())
    expect entries(bo) == [
      "Abbey | Ann | Spire, 1 Church Lane Thinking it over",
      "Bank | Ann | Bank Roof, 2 High Street Not asked",
      "Co-op | Ann | Silo Not asked",
      ferry,
      "Grange | Unassigned | Loft Not asked",
    ]
    expect bo.texts(css(".visit p")) == List.filled(4, Text(withheld))
    for secret in ["Joan", "555-0101", "abbey.example", "555-0102", "under the mat"] {
      expect not bo.received_text().contains(secret)
    }

    for tab in [cora, bo] {
      expect outcome_on(tab)
        == "A yes from Abbey, Bank, Co-op, Ferry and Grange would connect 5 more shelters: "
          + "Camp, Gym, Hall, Island, School."
    }
  })
}

const withheld =
  "Only this owner's volunteer and the coordinators can see their contact details and notes."

test "when an owner is reassigned, what's confidential moves to the new volunteer's sheet" {
  play(() => {
    v = valley_with_details()
    answer(v.ann, v.id("Bank"), :considering, "Ring back")
    (ann, bo) = (open_sheet(v, v.ann, ["Bank"]), open_sheet(v, v.bo, ["Bank"]))
    assign(v.cora, v.id("Bank"), id_of(v.bo))
    site = "Bank Roof, 2 High Street Thinking it over"
    expect becomes_true(15s, () => entries(ann) == ["Bank | Bo | {site}"])
    expect becomes_true(15s, () => {
      entries(bo) == ["Bank | Bo | 555-0102 | {site} | Ring back | Ann, Mar 1, 2027"]
    })
  })
}

test "a sheet lists each open site, and follows a no for one of them" {
  play(() => {
    v = valley_with_details()
    tab = open_sheet(v, v.ann, ["Dairy", "Estate"])
    expect outcome_on(tab) == "A yes from Dairy and Estate would connect 1 more shelter: Clinic."
    expect entries(tab) == [
      "Dairy | Ann | Barn Not asked | Tank Not asked | No notes yet",
      "Estate | Ann | Lodge Not asked | No notes yet",
    ]

    answer_for(v.cora, v.id("Dairy"), :no, [v.id("Tank")], "The tank is rusting")
    dairy = "Dairy | Ann | Barn Not asked | The tank is rusting | Cora, Mar 1, 2027"
    expect becomes_true(15s, () => entries(tab)[0] == dairy)
    expect outcome_on(tab) == "A yes from Dairy and Estate would connect no more shelters for now."
  })
}

test "a sheet has no site that's confirmed, refused or withdrawn" {
  play(() => {
    v = valley_with_details()
    answer(v.ann, v.id("Abbey"), :considering)
    answer(v.ann, v.id("Bank"), :yes)
    answer(v.ann, v.id("Co-op"), :no)
    answer(v.ann, v.id("Estate"), :yes)
    answer(v.ann, v.id("Estate"), :no)
    expect entries(open_sheet(v, v.ann, ["Water", "Estate", "Co-op", "Bank", "Abbey"])) == [
      "{abbey_contact} | Spire, 1 Church Lane Thinking it over | No notes yet",
      "Bank | Ann | 555-0102 | Bank Roof, 2 High Street Yes, to be confirmed | No notes yet",
      "Co-op | Ann | no open site | No notes yet",
      "Estate | Ann | no open site | No notes yet",
      "Water | Ann | no open site | No notes yet",
    ]
  })
}

test "a sheet counts a repeated owner once, and ignores one who has been removed" {
  play(() => {
    v = valley_with_details()
    tab = open_sheet(v, v.ann, ["Abbey", "Estate", "Abbey"])
    expect tab.texts(css(".visit h2")) == ["Abbey", "Estate"]
    expect outcome_on(tab) == "A yes from Abbey and Estate would connect 1 more shelter: School."

    remove_place(v.cora, v.id("Lodge"))
    remove_owner(v.cora, v.id("Estate"))
    expect becomes_true(15s, () => tab.texts(css(".visit h2")) == ["Abbey"])
    expect outcome_on(tab) == "A yes from Abbey would connect 1 more shelter: School."

    for empty in [open_sheet(v, v.ann, ["Estate"]), open_sheet(v, v.ann, [])] {
      expect empty.is_visible("There's nobody to visit.")
      expect outcome_on(empty) == "" and entries(empty) == []
    }
  })
}

test "the diagram offers a sheet for a plan of yeses, to anyone, and for nothing else" {
  play(() => {
    v = valley_with_details()
    tab = v.ann.open_tab("/")
    expect not tab.is_visible("Visit sheet")
    tab.visit("/?preview=yes&of=gone")
    expect not tab.is_visible("Visit sheet")
    tab.visit("/?preview=withdrawal&of={v.id("Tower")}")
    expect tab.is_visible("Back to today") and not tab.is_visible("Visit sheet")

    answer(v.ann, v.id("Abbey"), :yes)
    tab.visit("/?preview=confirmation&of={v.id("Abbey")}")
    expect tab.is_visible("Back to today") and not tab.is_visible("Visit sheet")
    add_to_plan(tab, "Bank")
    tab.click("Visit sheet")
    expect outcome_on(tab)
      == "A yes from Abbey and Bank would connect 3 more shelters: Gym, Hall, School."

    bo = v.bo.open_tab("/")
    bo.click("Show Dairy on the diagram")
    bo.click("Visit sheet")
    expect bo.texts(css(".visit h2")) == ["Dairy"]
    bo.back()
    expect bo.is_visible("If Dairy says yes: 0 shelters gained")
  })
}

test "a printed sheet has its entries, and no menus or buttons" {
  play(() => {
    v = valley_with_details()
    tab = open_sheet(v, v.ann, ["Abbey", "Bank"])
    tab.resize(each(390, 1280), 800)
    controls = [css("nav"), css("button, .button"), "Your account", "Print"]
    for control in controls { expect tab.is_visible(control) }
    tab.set_printing(true)
    for control in controls { expect not tab.is_visible(control) }
    expect entries(tab) == abbey_and_bank and outcome_on(tab).ends_with("Gym, Hall, School.")
  })
}

test "on a phone, nothing on a sheet is cut off, even with the longest words" {
  play(() => {
    var v = valley_with_details()
    (name, line) = ("W".repeat(80), "W".repeat(200))
    site = "M".repeat(80)
    v.add_owner(name, [site])
    correct_owner(v.ann, v.id(name), person: line, phone: line, email: line)
    correct_place(v.ann, v.id(site), address: line)
    answer(v.ann, v.id(name), :yes, "W".repeat(2_000))
    tab = open_sheet(v, v.ann, ["Abbey", "Bank", name])
    tab.resize(390, 800)
    expect not tab.overflows_horizontally(css("html"))
    for box in tab.bounding_boxes(css("main :is(h1, h2, p, dt, dd, a, strong, span, button)")) {
      expect box.x >= 0.0 and box.x + box.width <= 390.0
    }
  })
}
