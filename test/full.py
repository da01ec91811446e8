#!/usr/bin/env python3
"""When the store is full, staff can still move every pending document, and the press is told."""
import itertools
import time

from support.broker import STAFF_TOKEN, Client, running, timestamp

PAST = timestamp(time.time() - 60)
FUTURE, LATER = "9998-01-01T00:00:00.000Z", "9999-01-01T00:00:00.000Z"


def fill_store():
    """Withdrawn documents take up room, but don't count toward the 5,000."""
    cites = [f"x{i:063}" for i in range(64)]
    for i in itertools.count():
        assert i < 100_000, "the store never filled up"
        staff.send("submit", id=f"filler-{i}", release={}, languages=["de"], cites=cites)
        if (reply := staff.read())["type"] == "error":
            assert reply["code"] == "try_later", reply
            return
        staff.ask("withdraw", id=f"filler-{i}")


def expect_notices(public_at):
    notices = journalist.read_to_end("notice")
    assert [notice["id"] for notice in notices] == names
    assert {notice.get("public_at") for notice in notices} == {public_at}
    assert all(notice["waits_for"] == names[:1] for notice in notices[1:])


with running(NO_TLS="1", STET_MEMORY="128M"):
    staff = Client(STAFF_TOKEN)
    token = staff.ask("accredit", name="rita", until=FUTURE)["token"]
    names = [f"tax-{i:04}" for i in range(4999)]  # which leaves one place for the filler
    for name in names:
        release, cites = {"press": PAST, "public": FUTURE}, names[:1]
        staff.ask("submit", id=name, release=release, languages=["de"], cites=cites)
        staff.ask("translate", id=name, revision=1, language="de", title="Titel", body="Text")

    journalist = Client(token)
    journalist.ask("follow", audience="press")
    fill_store()
    for _ in range(10):  # A forecast that barely fits in memory only fails now and then.
        staff.ask("withdraw", id=names[0])
        expect_notices(None)
        staff.ask("reschedule", id=names[0], release={"public": LATER})
        expect_notices(LATER)
