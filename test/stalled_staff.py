#!/usr/bin/env python3
"""However much there is to say of each document, a reply to staff holds only a little memory.

Give each new kind of reply a case here, and each new kind of hold a catalog.
"""
from support.broker import STAFF_TOKEN, Client, running
from support.everyday import FUTURE, LONG_TAGS, ring
from support.measure import peak_kib

DESKS = 16
MAX_KIB = 1536  # for each of them

linked = ring(5000)
unknown = {
    name: cites[:1] + [f"x{name[-4:]}{i:059}" for i in range(63)] for name, cites in linked.items()
}
requests = [{"type": "pending"}, {"type": "status", "id": max(linked)}, {"type": "watch"}]

held = {}
for data, catalog in [("linked", linked), ("unknown", unknown)]:
    with running(NO_TLS="1", DATA=data):
        staff = Client(STAFF_TOKEN)
        for name, cites in catalog.items():
            release = {"public": FUTURE}
            staff.ask("submit", id=name, release=release, languages=LONG_TAGS, cites=cites)

    for request in requests:
        with running(NO_TLS="1", DATA=data, STET_MEMORY="4G") as server:
            held[data, request["type"]] = peak_kib(server, DESKS, [request], STAFF_TOKEN) // DESKS

print(held)
assert max(held.values()) <= MAX_KIB, f"a reply may hold {MAX_KIB} KiB"
