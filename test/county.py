#!/usr/bin/env python3
"""Fills the built server with a county's network, and checks its overview against a plain model.

This is far more than one group of volunteers would have, so it also shows that no screen's query
is slow.
"""
import itertools
import random
import tempfile
import time

from built_server import EMAIL, PASSWORD, call, running

OWNERS, SITES, SHELTERS, LINKS_EACH = 300, 400, 150, 3
NEAR_PAIRS = 1500
CROWD = 1000
SLOWEST_QUERY_SECONDS = 5
SLOWEST_SCREEN_SECONDS = 1


def add_places():
    """Returns the ids of the shelters, and of each owner's sites."""
    call("places/add_headquarters", details={"name": "Headquarters"})
    owners = [call("owners/add", details={"name": f"Owner {n}"}) for n in range(OWNERS)]
    sites_of = {owner: [] for owner in owners}
    for n in range(SITES):
        owner = owners[n % OWNERS]
        site = call("places/add_site", owner_id=owner, details={"name": f"Roof {n}"})
        sites_of[owner].append(site)
    shelters = [call("places/add_shelter", details={"name": f"Hall {n}"}) for n in range(SHELTERS)]
    return set(shelters), sites_of


def add_links(dice, places):
    """Scatters the places, and tests each with its nearest. Returns the pairs that worked."""
    spots = {place: complex(dice.random(), dice.random()) for place in places}
    spots["headquarters"] = complex(0.5, 0.5)
    latest = {}
    for place, spot in spots.items():
        nearest = sorted(spots, key=lambda other: abs(spots[other] - spot))
        for other in dice.sample(nearest[1:13], LINKS_EACH):
            worked = latest[frozenset((place, other))] = dice.random() < 0.9
            report = {"from": place, "to": other, "worked": worked, "tested_on": "2024-05-01"}
            call("links/record", report=report)
    return [tuple(pair) for pair, worked in latest.items() if worked]


def make_and_remove_mistakes():
    """Records the opposite of every pair's test, and then removes those."""
    before = call("links/list")
    for link in (listed["link"] for listed in before):
        ends = {"from": link["from"]["id"], "to": link["to"]["id"]}
        mistake = {"worked": not link["worked"], "tested_on": "2024-05-02"}
        call("links/record", report=ends | mistake)
    for listed in timed("links/list"):
        call("links/remove", seen=listed["link"])
    assert call("links/list") == before


def add_hosts(owners, sites_of):
    for owner in owners:
        reply = {"answer": "yes", "site_ids": sites_of[owner]}
        call("answers/record", seen=call("owners/page", id=owner)["standing"], reply=reply)
        call("answers/confirm", seen=call("owners/page", id=owner)["standing"])


def reached(links, hosts, start="headquarters"):
    found, size = {start}, 0
    while len(found) > size:
        size, senders = len(found), found & hosts | {start}
        found |= {end for link in links if senders.intersection(link) for end in link}
    return found


def timed(export, **arguments):
    start = time.monotonic()
    result = call(export, **arguments)
    seconds = time.monotonic() - start
    print(f"{export}: {seconds:.2f} s")
    assert seconds < SLOWEST_QUERY_SECONDS, f"{export} is too slow"
    return result


def check_county():
    dice = random.Random(1)
    shelters, sites_of = add_places()
    all_sites = [site for sites in sites_of.values() for site in sites]
    links = add_links(dice, sorted(shelters) + all_sites)
    make_and_remove_mistakes()
    agreeing = dice.sample(list(sites_of), OWNERS * 6 // 10)
    add_hosts(agreeing, sites_of)

    hosts = {site for owner in agreeing for site in sites_of[owner]}
    today = reached(links, hosts) & shelters
    gains = {
        owner: reached(links, hosts | set(sites)) & shelters - today
        for owner, sites in sites_of.items()
        if owner not in agreeing
    }
    assert 0 < len(today) < SHELTERS and any(gains.values()), "this network tests too little"

    overview = timed("overview/get")
    ranking = [
        (lead["owner"]["id"], {shelter["id"] for shelter in lead["shelters"]})
        for lead in overview["undecided"]
    ]
    assert overview["connected_count"] == len(today)
    assert dict(ranking) == gains
    assert [len(gain) for _, gain in ranking] == sorted(map(len, gains.values()), reverse=True)
    for export in ["owners/list", "directory/sites", "directory/shelters", "links/list"]:
        timed(export)
    timed("diagram/get", supposing="today")


def add_near_pairs(dice, places):
    """Scatters the places, and records working tests between each and some of its 20 nearest."""
    spots = {place: complex(dice.random(), dice.random()) for place in places}
    spots["headquarters"] = complex(0.5, 0.5)
    near = {}
    for place, spot in spots.items():
        for other in sorted(spots, key=lambda other: abs(spots[other] - spot))[1:21]:
            near[frozenset((place, other))] = (place, other)
    links = dice.sample(list(near.values()), NEAR_PAIRS)
    for a, b in links:
        call("links/record", report={"from": a, "to": b, "worked": True, "tested_on": "2024-05-01"})
    return links


def plain_groups(links, hosts, shelters, sites_of):
    """Tries every two and every three open owners. Returns each group and its gain, in order."""
    def bits(places):
        return sum(bit.get(place, 0) for place in places)

    def gain(owners):
        found, before = today, None
        while found != before:
            before = found
            for site in (site for owner in owners for site in sites_of[owner]):
                if found & bit.get(site, 0):
                    found |= beyond[site]
        return found & cut_off

    bit = {place: 1 << n for n, place in enumerate({end for link in links for end in link})}
    today = bits(reached(links, hosts))
    cut_off = bits(shelters) & ~today
    beyond = {
        site: 0 if site in hosts else bits(reached(links, hosts, start=site))
        for sites in sites_of.values()
        for site in sites
    }

    # The owners were added in the order of their names, and ties keep their order.
    open_owners = [owner for owner, sites in sites_of.items() if set(sites) - hosts]
    in_reach = {owner for owner in open_owners if bits(set(sites_of[owner]) - hosts) & today}
    gains, groups = {(owner,): gain([owner]) for owner in open_owners}, []
    for size in (2, 3):
        for owners in itertools.combinations(open_owners, size):
            if in_reach.isdisjoint(owners):
                continue
            needing_all = whole = gain(owners)
            if size == 2:
                gains[owners] = whole
            for rest in itertools.combinations(owners, size - 1):
                needing_all &= ~gains.get(rest, 0)
            if needing_all:
                groups.append((owners, {it for it in shelters if bit.get(it, 0) & whole}))
    return sorted(groups, key=lambda group: -len(group[1]) / len(group[0]))


def screen(*queries):
    """Returns the first query's result, if all of a screen's data comes in time."""
    start = time.monotonic()
    results = [timed(export, **arguments) for export, arguments in queries]
    assert time.monotonic() - start < SLOWEST_SCREEN_SECONDS, f"{queries[0][0]} is too slow"
    return results[0]


def check_shortlist(shortlist, groups, count):
    listed, has_more = shortlist["first"]
    assert has_more == (len(groups) > count)
    members = [tuple(it["profile"]["id"] for it in group["members"]) for group in listed]
    gains = [{it["id"] for it in group["shelters"]} for group in listed]
    assert list(zip(members, gains)) == groups[:count]


def check_sheet(links, hosts, shelters, sites_of):
    """A sheet for every owner at once."""
    sheet = screen(("sheet/get", {"plan": list(reversed(sites_of))}))
    all_sites = {site for sites in sites_of.values() for site in sites}
    gain = reached(links, all_sites) & shelters - reached(links, hosts)
    assert {it["id"] for it in sheet["shelters"]} == gain
    visits = [(it["owner"]["id"], [site["id"] for site in it["sites"]]) for it in sheet["visits"]]
    assert visits == [
        (owner, [site for site in sites if site not in hosts]) for owner, sites in sites_of.items()
    ]


def check_groups(links, hosts, shelters, sites_of):
    groups = plain_groups(links, hosts, shelters, sites_of)
    print(f"{len(hosts)} hosts, {len(groups)} groups")
    assert len(groups) > 20, "this network tests too little"

    overview = screen(
        ("overview/get", {}),
        ("diagram/get", {"supposing": {"yes_from": list(sites_of)}}),
        ("owners/names", {}),
    )
    check_shortlist(overview["groups"], groups, 20)
    for owner in groups[0][0] + groups[-1][0]:
        theirs = [group for group in groups if owner in group[0]]
        check_shortlist(screen(("owners/page", {"id": owner}))["groups"], theirs, 5)

    for shelter in screen(("directory/shelters", {})):
        able = [owners for owners, gain in groups if shelter["id"] in gain]
        if "needs_group" in shelter["outlook"]:
            named = shelter["outlook"]["needs_group"]
            assert tuple(it["id"] for it in named) == min(able, key=len)
        assert not ("needs_over_three" in shelter["outlook"] and able)
        assert "needs_several" not in shelter["outlook"]

    screen(("directory/page", {"id": min(groups[0][1])}))
    for export in ["owners/list", "directory/sites", "links/list"]:
        screen((export, {}))


def check_near_neighbors():
    """The groups and a sheet, with none of the sites confirmed, and then with half."""
    dice = random.Random(1)
    shelters, sites_of = add_places()
    all_sites = [site for sites in sites_of.values() for site in sites]
    links = add_near_pairs(dice, sorted(shelters) + all_sites)
    check_groups(links, set(), shelters, sites_of)
    check_sheet(links, set(), shelters, sites_of)

    hosts = set(dice.sample(all_sites, SITES // 2))
    hosts_of = {owner: sorted(hosts.intersection(sites)) for owner, sites in sites_of.items()}
    add_hosts([owner for owner in hosts_of if hosts_of[owner]], hosts_of)
    check_groups(links, hosts, shelters, sites_of)
    check_sheet(links, hosts, shelters, sites_of)


def check_crowd():
    """Many owners and many connected shelters, none of which has anything to do with another."""
    call("places/add_headquarters", details={"name": "Headquarters"})
    for n in range(CROWD):
        call("owners/add", details={"name": f"Owner {n} ".ljust(80, "x")})
        hall = call("places/add_shelter", details={"name": f"Hall {n}"})
        report = {"from": hall, "to": "headquarters", "worked": True, "tested_on": "2024-05-01"}
        call("links/record", report=report)

    assert timed("overview/get")["connected_count"] == CROWD
    assert len(timed("directory/shelters")) == CROWD
    timed("directory/page", id=hall)


def on_a_new_server(check):
    with tempfile.TemporaryDirectory() as data:
        with running(DATA=data, ADMIN_EMAIL=EMAIL, ADMIN_PASSWORD=PASSWORD):
            check()


on_a_new_server(check_county)
on_a_new_server(check_near_neighbors)
on_a_new_server(check_crowd)
