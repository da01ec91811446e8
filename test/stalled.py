#!/usr/bin/env python3
"""Whatever a reader is being sent when they stop reading, they hold only a little memory.

Give each new kind of reply a case here, at its largest.
"""
from support.broker import STAFF_TOKEN, Client, running
from support.everyday import (
    CONTROLS, PAST, PROSE, TABLE, accredit, announce, follower, read_ids, schedule,
)
from support.measure import peak_kib

CROWD = 96
MAX_KIB = 160  # for each of them
BODIES = {"prose": PROSE, "table": TABLE, "controls": CONTROLS, "umlauts": "ä" * (128 << 10)}


def peak_kib_each(requests, token):
    with running(NO_TLS="1", STET_MEMORY="256M") as server:
        return peak_kib(server, CROWD, requests, token) // CROWD


def follow(audience, after):
    return {"type": "follow", "audience": audience, "after": after}


with running(NO_TLS="1"):
    staff = Client(STAFF_TOKEN)
    urs = accredit(staff, "urs")
    for name, body in BODIES.items():
        announce(staff, name, {"public": PAST}, languages=["de", "fr"], body=body)

    # These share one release. They all wait for the first, so they then share one of notices.
    names = [f"{i:064}" for i in range(5000)]
    for name in names:
        announce(staff, name, {}, names[:1])
    rita = follower("press", accredit(staff))
    schedule(names, "press")
    assert read_ids(rita) == names
    staff.ask("withdraw", id=names[0])

cases = {name: ([{"type": "get", "audience": "public", "id": name}] * 999, None) for name in BODIES}
cases["the public's feed"] = [follow("public", 0)], None
cases["the press's feed"] = [follow("press", 0)], urs
cases["5,000 documents"] = [follow("press", len(BODIES))], urs
cases["5,000 notices"] = [follow("press", len(BODIES) + 1)], urs

held = {case: peak_kib_each(requests, token) for case, (requests, token) in cases.items()}
print(held)
assert max(held.values()) <= MAX_KIB, f"a reader may hold {MAX_KIB} KiB"
