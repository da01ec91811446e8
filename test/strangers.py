#!/usr/bin/env python3
"""Strangers who ask for a long document and never read it hold up nobody."""
import time

from support.broker import Client, fresh_broker, timestamp
from support.everyday import (
    FUTURE, NATIONAL, PAST, TABLE, accredit, announce, follower, read_bodies, read_ids, ring,
    schedule, sleep_until,
)
from support.pressure import strangers


def releases_and_withdrawals_go_on(staff):
    announce(staff, "law", {"public": PAST}, languages=NATIONAL, body=TABLE)
    linked = ring()
    for name, cites in linked.items():
        announce(staff, name, {"public": FUTURE}, cites)
    rita = follower("press", accredit(staff))

    with strangers(96):
        due = schedule(list(linked))
        announce(staff, "small", {"public": timestamp(due + 5)})
        announce(staff, "other", {"public": timestamp(due + 12)})
        rita.socket.settimeout(due + 5 - time.time())
        assert rita.read()["type"] == "release" and time.time() < due + 5
        assert read_ids(rita) == list(linked)
        sleep_until(due + 6)
        staff.ask("withdraw", id="other")
        assert read_ids(rita) == ["small"] and time.time() < due + 10
        sleep_until(due + 12)

    paul = Client()
    assert paul.error_code("get", audience="public", id="other") == "not_found"
    assert paul.ask("follow", audience="public", after=1)["latest"] == 3
    assert read_ids(paul) == list(linked) and read_ids(paul) == ["small"]


def those_who_read_are_served(staff):
    announce(staff, "law", {"public": PAST}, languages=NATIONAL, body=TABLE)
    with strangers(95):
        began, paul = time.time(), Client()
        paul.send("get", audience="public", id="law")
        assert read_bodies(paul) == [TABLE] * 4 and time.time() < began + 10
        paul.close()

    readers = [follower("public") for _ in range(96)]
    announce(staff, "decree", {"public": PAST}, languages=NATIONAL, body=TABLE)
    began = time.time()
    assert all(read_bodies(reader) == [TABLE] * 4 for reader in readers)
    assert time.time() < began + 10


for check in [releases_and_withdrawals_go_on, those_who_read_are_served]:
    with fresh_broker("256M") as staff:
        check(staff)
