// Which day it is for the network, and so the latest day that a test can be dated.
import test_tabs { BrowserTab, css, open_blank_tab }
import time
import server/scenarios { checkpoint, kill, move_clock, run_command, set_disk_fault, start, wait }
import ./helpers { connected_count, joined, record_test }
import ./main { play }
import ./mill { Mill }
import ./links
import ./places

with scenarios

// Restarts the server with these settings, at this time.
fn start_at(moment: Str, settings: [Text]) {
  kill()
  move_clock((time.parse(moment) else never) - Moment.from_ms(checkpoint().at))
  start(settings)
}

fn Mill.test_school(self, worked: Bool, on: Str) {
  record_test(@ann, @roof, @school, worked: worked, on: on)
}

const not_yet = "A test can't be dated after today, which is 2027-01-08."

test "a test that worked tomorrow is refused, so today's failed test cuts the link" {
  play(() => {
    (moment, settings): (Str, List<Text>) =
      each(("2027-01-08T21:30:00Z", []), ("2027-01-09T03:00:00Z", ["TIME_ZONE=America/Chicago"]))

    start_at(moment, settings)
    m = Mill()
    expect m.test_school(true, "2027-01-09") fails e and e.message == not_yet
    m.test_school(false, "2027-01-08")
    expect connected_count(m.bo) == 0
  })
}

test "a day comes at midnight in TIME_ZONE, or without that in the machine's zone" {
  play(() => {
    settings: List<Text> = each(
      ["TIME_ZONE=Pacific/Auckland"],
      ["TIME_ZONE=Pacific/Auckland", "TZ=CST6"],
      ["TZ=NZDT-13"],
    )

    start_at("2027-01-08T10:59:00Z", settings)
    m = Mill()
    expect m.test_school(true, "2027-01-09") fails e and e.message == not_yet
    wait(1m)
    m.test_school(true, "2027-01-09")
  })
}

test "a restart in another zone changes what day it is, and leaves the saved tests" {
  play(() => {
    start_at("2027-01-08T21:30:00Z", ["TIME_ZONE=Pacific/Auckland"])
    m = Mill()
    m.test_school(true, "2027-01-09")
    saved = m.bo.send(Server.links.list(none))
    start(["TIME_ZONE=America/Chicago"])
    expect m.test_school(false, "2027-01-09") fails e and e.message == not_yet
    expect m.bo.send(Server.links.list(none)) == saved
  })
}

test "the server still knows what day it is after a crash or a disk failure" {
  set_time_limit(3m)
  play(() => {
    start_at("2027-01-09T03:00:00Z", ["TIME_ZONE=America/Chicago"])
    ann = joined("ann")
    _ = simulate(() => ann.post_call(Server.places.add_shelter(places.Details { name: "Gym" })))
    expect "{ann.send(Server.links.today())}" == "2027-01-08"
  })
}

test "the server starts on a full disk, since the zone isn't saved" {
  play(() => {
    ann = joined("ann")
    kill()
    set_disk_fault(:full, optional: true)
    start(["TIME_ZONE=Pacific/Honolulu"])
    expect "{ann.send(Server.links.today())}" == "2027-02-28"
  })
}

test "an unknown zone stops the server, with a message that names the setting" {
  play(() => {
    kill()
    ended = run_command("TIME_ZONE=Mars/Olympus")
    expect ended.exit_code == 2 and ended.stderr.contains("TIME_ZONE")
  })
}

// ## Through the page

// The date in the form, and the latest that it offers.
fn offered(tab: BrowserTab) -> (Text, Text?) {
  (tab.value("Tested on"), tab.attribute("Tested on", "max"))
}

test "the form starts at the network's today, in any zone and on a page from yesterday"
    with test_tabs {
  play(() => {
    start_at("2027-01-09T03:00:00Z", ["TIME_ZONE=America/Chicago"])
    m = Mill()
    open_blank_tab(browser: "phone").set_time_zone(each("Asia/Tokyo", "Pacific/Honolulu"))
    tab = m.ann.open_tab("/places/{m.roof}", browser: "phone")
    tab.click("Record a test")
    expect offered(tab) == ("2027-01-08", some("2027-01-08"))
    tab.type("To", "Elm School")
    tab.click("It failed")
    tab.click("Save the test")
    expect connected_count(m.bo) == 0

    move_clock(3h)
    tab.click("Record a test")
    expect offered(tab) == ("2027-01-09", some("2027-01-09"))
    tab.type("To", "Elm School")
    tab.click("Save the test")
    expect tab.texts(css("#tests small")).has("Jan 9, 2027, by Ann") and connected_count(m.bo) == 1
  })
}

test "a form that's open at midnight moves on a day, but keeps a date that was typed"
    with test_tabs {
  play(() => {
    start_at("2027-01-09T05:59:00Z", ["TIME_ZONE=America/Chicago"])
    tab = joined("ann").open_tab("/links")
    tab.click("Record a test")
    is_typed = each(false, true)
    if is_typed { tab.type("Tested on", "2027-01-05") }
    tab.type("Note", "Loud and clear")
    expect tab.attribute("Tested on", "max") == "2027-01-08"
    wait(70s)
    expect offered(tab) == (if is_typed { "2027-01-05" } else { "2027-01-09" }, some("2027-01-09"))
  })
}
