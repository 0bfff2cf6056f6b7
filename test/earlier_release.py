#!/usr/bin/env python3
"""Starts the built server on a book that an earlier release saved, at commit fbb2e2b.

That release didn't record who sent an invitation, and let in names that differ only in an
apostrophe. In its book:
- Cora and Eve are coordinators, and Eve's invitation to Evie is waiting.
- There are the shelters St Anne's and St Anne’s, and the owners O'Neil and O’Neil.
- " Zion Church" and Abbey would each connect St Anne's. "Old  Mill" and Old Barn have no sites.
"""
import pathlib
import tarfile
import tempfile

from built_server import Refusal, call, running

BOOK = pathlib.Path(__file__).with_name("earlier_release.tar.gz")


def people():
    return {person["name"]: person for person in call("people/list")}


def check_invitation():
    """One whose sender isn't known outlasts her, and can still be canceled."""
    call("people/set_disabled", id=people()["Eve"]["id"], is_disabled=True)
    evie = people()["Evie"]
    assert evie["is_invited"] and evie.get("invited_by") is None
    call("people/withdraw", id=evie["id"])
    assert list(people()) == ["Coordinator", "Eve"]


def check_apostrophes():
    """Both of a pair stay and can be corrected, and no third can join them."""
    twins = [place for place in call("directory/names") if place["name"].startswith("St Anne")]
    assert sorted(place["name"] for place in twins) == ["St Anne's", "St Anne’s"]
    for place in twins:
        saved = call("directory/page", id=place["id"])["profile"]["details"]
        typed = saved | {"notes": "Ring first."}
        call("places/update", id=place["id"], change={"was": saved, "now": typed})
        assert call("directory/page", id=place["id"])["profile"]["details"] == typed

    for export, name in [("places/add_shelter", "St Anne‘s"), ("owners/add", "O‘Neil")]:
        try:
            call(export, details={"name": name})
        except Refusal as refusal:
            assert "already in the book" in str(refusal)
        else:
            raise SystemExit(f"{name} went in again")


def check_order():
    names = [owner["name"] for owner in call("owners/names") if "Neil" not in owner["name"]]
    assert names == ["Abbey", "Old Barn", "Old  Mill", " Zion Church"]
    ranking = [lead["owner"]["name"] for lead in call("overview/get")["undecided"]]
    assert ranking[:2] == ["Abbey", " Zion Church"]


with tempfile.TemporaryDirectory() as data:
    with tarfile.open(BOOK) as book:
        book.extractall(data)
    with running(DATA=data, DATA_THERE="1"):
        check_invitation()
        check_apostrophes()
        check_order()
