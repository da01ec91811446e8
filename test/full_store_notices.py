#!/usr/bin/env python3
"""When the store is full, staff can still move every pending document, and the press is told."""
from support.broker import STAFF_TOKEN, Client, running
from support.everyday import FUTURE, PAST, accredit, announce, follower
from support.pressure import fill_store

BEFORE_FUTURE = "9998-01-01T00:00:00.000Z"


def expect_notices(public_at):
    notices = journalist.read_to_end("notice")
    assert [notice["id"] for notice in notices] == names
    assert {notice.get("public_at") for notice in notices} == {public_at}
    assert all(notice["waits_for"] == names[:1] for notice in notices[1:])


with running(NO_TLS="1", STET_MEMORY="128M"):
    staff = Client(STAFF_TOKEN)
    token = accredit(staff)
    names = [f"tax-{i:04}" for i in range(4999)]  # which leaves one place for the filler
    for name in names:
        announce(staff, name, {"press": PAST, "public": BEFORE_FUTURE}, names[:1])

    journalist = follower("press", token)
    fill_store(staff)
    for _ in range(10):  # A forecast that barely fits in memory only fails now and then.
        staff.ask("withdraw", id=names[0])
        expect_notices(None)
        staff.ask("reschedule", id=names[0], release={"public": FUTURE})
        expect_notices(FUTURE)
