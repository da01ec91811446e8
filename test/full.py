#!/usr/bin/env python3
"""When the store is full, staff can still move every pending document, and the press is told."""
from support.broker import STAFF_TOKEN, Client, running
from support.pressure import FUTURE, PAST, fill_store

LATER = "9999-01-01T00:00:00.000Z"


def expect_notices(public_at):
    notices = journalist.read_to_end("notice")
    assert [notice["id"] for notice in notices] == names
    assert {notice.get("public_at") for notice in notices} == {public_at}
    assert all(notice["waits_for"] == names[:1] for notice in notices[1:])


with running(NO_TLS="1", STET_MEMORY="128M"):
    staff = Client(STAFF_TOKEN)
    token = staff.ask("accredit", name="rita", until=FUTURE)["token"]
    names = [f"tax-{i:04}" for i in range(4999)]  # which leaves one place for the filler
    for name in names:
        release, cites = {"press": PAST, "public": FUTURE}, names[:1]
        staff.ask("submit", id=name, release=release, languages=["de"], cites=cites)
        staff.ask("translate", id=name, revision=1, language="de", title="Titel", body="Text")

    journalist = Client(token)
    journalist.ask("follow", audience="press")
    fill_store(staff)
    for _ in range(10):  # A forecast that barely fits in memory only fails now and then.
        staff.ask("withdraw", id=names[0])
        expect_notices(None)
        staff.ask("reschedule", id=names[0], release={"public": LATER})
        expect_notices(LATER)
