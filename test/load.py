#!/usr/bin/env python3
"""Runs the built broker with many readers, and with the largest input that its limits allow."""
import contextlib
import time

from support.broker import STAFF_TOKEN, Client, running, timestamp
from support.everyday import (
    CONTROLS, FUTURE, LONG_TAGS, PAST, accredit, announce, chain, follower, read_ids, ring,
    sleep_until, translate,
)


@contextlib.contextmanager
def timed(what):
    start = time.time()
    yield
    print(f"{what} took {time.time() - start:.2f} s")


def many_readers(staff):
    tokens = [accredit(staff, f"j{i}") for i in range(100)]
    press = [follower("press", token) for token in tokens]
    public = [follower("public") for _ in range(400)]
    press_time, public_time = time.time() + 1, time.time() + 2
    announce(staff, "vote", {"press": timestamp(press_time), "public": timestamp(public_time)})

    for readers, due in [(press, press_time), (public, public_time)]:
        for reader in readers:
            assert [text["title"] for text in reader.read_to_end("text")] == ["Titel"]
            assert time.time() >= due
        print(f"the last of {len(readers)} readers had it {time.time() - due:.3f} s after its time")


def largest_document(staff):
    reader = follower("public")
    title, body = "t" * 1000, CONTROLS
    announce(staff, "large", {"public": PAST}, languages=LONG_TAGS, title=title, body=body)
    texts = reader.read_to_end("text")
    assert [text["language"] for text in texts] == LONG_TAGS
    assert all(text["title"] == title and text["body"] == body for text in texts)

    too_large = dict(id="large", revision=1, language="de", title=title, body=body + "x")
    assert staff.error_code("translate", **too_large) == "bad_request"


def largest_ring(staff):
    reader = follower("public")
    linked = ring(5000)
    names = list(linked)
    began = time.time()
    staff.ask("submit", id=names[0], release={}, languages=["de"], cites=linked[names[0]])
    for name in names[1:]:
        announce(staff, name, {}, linked[name])
    assert staff.error_code("submit", id="more", release={}, languages=["de"]) == "too_many_pending"

    # Each change looks at every overdue document, so these only fall due once all have their time.
    due = time.time() + (time.time() - began) + 2
    for name in names:
        staff.ask("reschedule", id=name, release={"public": timestamp(due)})
    sleep_until(due)
    with timed("a change with all of them overdue"):
        translate(staff, names[1])

    for kind, fields in [("pending", {}), ("status", {"id": names[-1]}), ("watch", {})]:
        desk = Client(STAFF_TOKEN)
        with timed(kind):
            desk.send(kind, **fields)
            assert len(desk.read_to_end("report")) == len(names)

    with timed("releasing the ring"):
        translate(staff, names[0])
        assert read_ids(reader) == names
    assert {report["stage"] for report in desk.read_to_end("report")} == {"published"}


def longest_embargo(staff):
    """The last document's public time depends on all the others, and a journalist keeps asking."""
    linked = chain(5000, prefix="e")
    names = list(linked)
    for name, cites in linked.items():
        announce(staff, name, {"press": PAST, "public": FUTURE}, cites)

    # A report follows every citation, so this is a yardstick that suits the machine.
    began = time.time()
    staff.send("status", id=names[-1])
    staff.read_to_end("report")
    report_time = time.time() - began

    journalist = Client(accredit(staff, "eager"))
    latest = journalist.ask("follow", audience="press")["latest"]
    for kind, fields in [("get", {"id": names[-1]}), ("follow", {"after": latest - 1})]:
        began = time.time()
        for _ in range(200):
            journalist.send(kind, audience="press", **fields)
            [document] = journalist.read_to_end("document")
            assert document["public_at"].startswith("9999")
        reports = (time.time() - began) / report_time
        assert reports < 10, f"200 of {kind} took as long as {reports:.0f} reports"

    move_all(staff, journalist, linked)


def move_all(staff, journalist, linked):
    """Each of these waits for the first, so one request about that moves them all."""
    names = list(linked)
    first = names[0]
    correction = dict(id="fix", release={}, languages=["de"], corrects=first)
    assert staff.error_code("submit", **correction) == "bad_correction"
    assert staff.error_code("submit", cites=[first], **correction) == "too_many_pending"

    for kind, fields in [("withdraw", {}), ("reschedule", {"release": {"public": FUTURE}})]:
        with timed(f"a {kind} that moves them all"):
            staff.ask(kind, id=first, **fields)
            notices = journalist.read_to_end("notice")
        assert [notice["id"] for notice in notices] == names
        assert all(("public_at" in notice) == (kind == "reschedule") for notice in notices)
        for notice in notices:
            is_held = kind == "withdraw" and notice["id"] != first
            assert notice.get("waits_for") == (linked[notice["id"]] if is_held else None)


with running(NO_TLS="1"):
    for check in [many_readers, largest_document, largest_ring, longest_embargo]:
        with timed(check.__name__):
            check(Client(STAFF_TOKEN))

with running(NO_TLS="1"):
    assert Client().ask("follow", audience="public")["latest"] == 3
