#!/usr/bin/env python3
"""Fills the built server with a county's network, and checks its overview against a plain model.

This is far more than one group of volunteers would have, so it also shows that no screen's query
is slow.
"""
import http.cookiejar
import json
import os
import random
import subprocess
import tempfile
import time
import urllib.error
import urllib.request
import uuid

OWNERS, SITES, SHELTERS, LINKS_EACH = 300, 400, 150, 3
CROWD = 1000
SLOWEST_QUERY_SECONDS = 5
LOGIN = {"email": "cora@example.com", "password": "a-long-password"}

browser = urllib.request.build_opener(
    urllib.request.ProxyHandler({}), urllib.request.HTTPCookieProcessor(http.cookiejar.CookieJar())
)


def call(export, **arguments):
    headers = {"Content-Type": "application/json", "Idempotency-Key": str(uuid.uuid4())}
    address = f"{os.environ['URL']}/_calls/{export}"
    request = urllib.request.Request(address, json.dumps(arguments).encode(), headers)
    try:
        return json.load(browser.open(request, timeout=60))
    except urllib.error.HTTPError as refusal:
        raise SystemExit(f"{export}: {refusal.code} {refusal.read().decode()}")


def sign_in():
    for _ in range(300):
        try:
            return call("account/sign_in", **LOGIN)
        except urllib.error.URLError:
            time.sleep(0.1)
    raise SystemExit("the server didn't start")


def add_places():
    """Returns the ids of the shelters, and of each owner's sites."""
    call("places/add_headquarters", details={"name": "Headquarters"})
    owners = [call("owners/add", details={"name": f"Owner {n}"}) for n in range(OWNERS)]
    sites_of = {owner: [] for owner in owners}
    for n in range(SITES):
        owner = owners[n % OWNERS]
        site = call("places/add_site", owner_id=owner, details={"name": f"Roof {n}"})
        sites_of[owner].append(site)
    shelters = [call("places/add_shelter", details={"name": f"Hall {n}"}) for n in range(SHELTERS)]
    return set(shelters), sites_of


def add_links(dice, places):
    """Scatters the places, and tests each with its nearest. Returns the pairs that worked."""
    spots = {place: complex(dice.random(), dice.random()) for place in places}
    spots["headquarters"] = complex(0.5, 0.5)
    latest = {}
    for place, spot in spots.items():
        nearest = sorted(spots, key=lambda other: abs(spots[other] - spot))
        for other in dice.sample(nearest[1:13], LINKS_EACH):
            worked = latest[frozenset((place, other))] = dice.random() < 0.9
            report = {"from": place, "to": other, "worked": worked, "tested_on": "2024-05-01"}
            call("links/record", report=report)
    return [tuple(pair) for pair, worked in latest.items() if worked]


def make_and_remove_mistakes():
    """Records the opposite of every pair's test, and then removes those."""
    before = call("links/list")
    for link in (listed["link"] for listed in before):
        ends = {"from": link["from"]["id"], "to": link["to"]["id"]}
        mistake = {"worked": not link["worked"], "tested_on": "2024-05-02"}
        call("links/record", report=ends | mistake)
    for listed in timed("links/list"):
        call("links/remove", seen=listed["link"])
    assert call("links/list") == before


def add_hosts(owners, sites_of):
    for owner in owners:
        reply = {"answer": "yes", "site_ids": sites_of[owner]}
        call("answers/record", seen=call("owners/page", id=owner)["standing"], reply=reply)
        call("answers/confirm", seen=call("owners/page", id=owner)["standing"])


def reached(links, hosts):
    found, size = {"headquarters"}, 0
    while len(found) > size:
        size, senders = len(found), found & hosts | {"headquarters"}
        found |= {end for link in links if senders.intersection(link) for end in link}
    return found


def timed(export, **arguments):
    start = time.monotonic()
    result = call(export, **arguments)
    seconds = time.monotonic() - start
    print(f"{export}: {seconds:.2f} s")
    assert seconds < SLOWEST_QUERY_SECONDS, f"{export} is too slow"
    return result


def check_county():
    dice = random.Random(1)
    shelters, sites_of = add_places()
    all_sites = [site for sites in sites_of.values() for site in sites]
    links = add_links(dice, sorted(shelters) + all_sites)
    make_and_remove_mistakes()
    agreeing = dice.sample(list(sites_of), OWNERS * 6 // 10)
    add_hosts(agreeing, sites_of)

    hosts = {site for owner in agreeing for site in sites_of[owner]}
    today = reached(links, hosts) & shelters
    gains = {
        owner: reached(links, hosts | set(sites)) & shelters - today
        for owner, sites in sites_of.items()
        if owner not in agreeing
    }
    assert 0 < len(today) < SHELTERS and any(gains.values()), "this network tests too little"

    overview = timed("overview/get")
    ranking = [
        (lead["owner"]["id"], {shelter["id"] for shelter in lead["shelters"]})
        for lead in overview["undecided"]
    ]
    assert overview["connected_count"] == len(today)
    assert dict(ranking) == gains
    assert [len(gain) for _, gain in ranking] == sorted(map(len, gains.values()), reverse=True)
    for export in ["owners/list", "directory/sites", "directory/shelters", "links/list"]:
        timed(export)
    timed("diagram/get", supposing="today")


def check_crowd():
    """Many owners and many connected shelters, none of which has anything to do with another."""
    call("places/add_headquarters", details={"name": "Headquarters"})
    for n in range(CROWD):
        call("owners/add", details={"name": f"Owner {n} ".ljust(80, "x")})
        hall = call("places/add_shelter", details={"name": f"Hall {n}"})
        report = {"from": hall, "to": "headquarters", "worked": True, "tested_on": "2024-05-01"}
        call("links/record", report=report)

    assert timed("overview/get")["connected_count"] == CROWD
    assert len(timed("directory/shelters")) == CROWD
    timed("directory/page", id=hall)


def on_a_new_server(check):
    with tempfile.TemporaryDirectory() as data:
        admin = {"ADMIN_EMAIL": LOGIN["email"], "ADMIN_PASSWORD": LOGIN["password"]}
        settings = os.environ | admin | {"DATA": data}
        server = subprocess.Popen([os.environ["PROGRAM"]], env=settings, stderr=subprocess.DEVNULL)
        try:
            sign_in()
            check()
        finally:
            server.terminate()
            server.wait()


on_a_new_server(check_county)
on_a_new_server(check_crowd)
