#!/usr/bin/env python3
"""A full store and strangers who stop reading don't keep a long document from the press."""
import time

from support.broker import Client
from support.pressure import (
    FUTURE, NATIONAL, PAST, PROSE, announce, fill_store, fresh_broker, read_bodies, schedule,
    strangers,
)

with fresh_broker("256M") as staff:
    announce(staff, "law", {"public": PAST}, languages=NATIONAL, body=PROSE)
    announce(staff, "budget", {}, body=PROSE)
    token = staff.ask("accredit", name="rita", until=FUTURE)["token"]
    fill_store(staff)
    rita = Client(token)
    latest = rita.ask("follow", audience="press")["latest"]

    with strangers(96):
        due = schedule(["budget"], "press")
        assert read_bodies(rita) == [PROSE] and time.time() < due + 5
        rita = Client(token)
        rita.ask("follow", audience="press", after=latest)
        assert read_bodies(rita) == [PROSE]
