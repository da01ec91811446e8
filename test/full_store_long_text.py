#!/usr/bin/env python3
"""A full store and strangers who stop reading don't keep a long document from the press."""
import time

from support.broker import Client, fresh_broker
from support.everyday import NATIONAL, PAST, PROSE, accredit, announce, read_bodies, schedule
from support.pressure import fill_store, strangers

with fresh_broker("256M") as staff:
    announce(staff, "law", {"public": PAST}, languages=NATIONAL, body=PROSE)
    announce(staff, "budget", {}, body=PROSE)
    token = accredit(staff)
    fill_store(staff)
    rita = Client(token)
    latest = rita.ask("follow", audience="press")["latest"]

    with strangers(96):
        due = schedule(["budget"], "press")
        assert read_bodies(rita) == [PROSE] and time.time() < due + 5
        rita = Client(token)
        rita.ask("follow", audience="press", after=latest)
        assert read_bodies(rita) == [PROSE]
