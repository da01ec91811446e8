#!/usr/bin/env python3
"""Runs the built broker with many readers, and with the largest input that its limits allow."""
import contextlib
import time

from support.broker import STAFF_TOKEN, Client, running, timestamp

PAST = timestamp(time.time() - 60)
FUTURE = "9999-12-31T23:59:59Z"


@contextlib.contextmanager
def timed(what):
    start = time.time()
    yield
    print(f"{what} took {time.time() - start:.2f} s")


def translate(staff, name, language="de", title="Titel", body="Text"):
    staff.ask("translate", id=name, revision=1, language=language, title=title, body=body)


def follower(audience, token=None):
    client = Client(token)
    client.ask("follow", audience=audience)
    return client


def many_readers(staff):
    tokens = [staff.ask("accredit", name=f"j{i}", until=FUTURE)["token"] for i in range(100)]
    press = [follower("press", token) for token in tokens]
    public = [follower("public") for _ in range(400)]
    press_time, public_time = time.time() + 1, time.time() + 2
    release = {"press": timestamp(press_time), "public": timestamp(public_time)}
    staff.ask("submit", id="vote", release=release, languages=["de"])
    translate(staff, "vote")

    for readers, due in [(press, press_time), (public, public_time)]:
        for reader in readers:
            assert [text["title"] for text in reader.read_to_end("text")] == ["Titel"]
            assert time.time() >= due
        print(f"the last of {len(readers)} readers had it {time.time() - due:.3f} s after its time")


def largest_document(staff):
    reader = follower("public")
    languages = [f"x-{i:033}" for i in range(16)]
    title, body = "t" * 1000, "\x01" * (256 << 10)  # JSON takes six bytes for each of the body's.
    staff.ask("submit", id="large", release={"public": PAST}, languages=languages)
    for language in languages:
        translate(staff, "large", language, title, body)
    texts = reader.read_to_end("text")
    assert [text["language"] for text in texts] == languages
    assert all(text["title"] == title and text["body"] == body for text in texts)

    too_large = dict(id="large", revision=1, language="de", title=title, body=body + "x")
    assert staff.error_code("translate", **too_large) == "bad_request"


def largest_ring(staff):
    reader = follower("public")
    names = [f"{i:064}" for i in range(5000)]
    began = time.time()
    for i, name in enumerate(names):
        cites = [names[i - back] for back in range(1, 65)]
        staff.ask("submit", id=name, release={}, languages=["de"], cites=cites)
        if i > 0:
            translate(staff, name)
    assert staff.error_code("submit", id="more", release={}, languages=["de"]) == "too_many_pending"

    # Each change looks at every overdue document, so these only fall due once all have their time.
    due = time.time() + (time.time() - began) + 2
    for name in names:
        staff.ask("reschedule", id=name, release={"public": timestamp(due)})
    time.sleep(max(due - time.time(), 0))
    with timed("a change with all of them overdue"):
        translate(staff, names[1])

    for kind, fields in [("pending", {}), ("status", {"id": names[-1]}), ("watch", {})]:
        desk = Client(STAFF_TOKEN)
        with timed(kind):
            desk.send(kind, **fields)
            assert len(desk.read_to_end("report")) == len(names)

    with timed("releasing the ring"):
        translate(staff, names[0])
        assert [document["id"] for document in reader.read_to_end("document")] == names
    assert {report["stage"] for report in desk.read_to_end("report")} == {"published"}


def longest_embargo(staff):
    """The last document's public time depends on all the others, and a journalist keeps asking."""
    names = [f"e{i:063}" for i in range(5000)]
    release = {"press": PAST, "public": FUTURE}
    for i, name in enumerate(names):
        cites = names[max(i - 64, 0) : i]
        staff.ask("submit", id=name, release=release, languages=["de"], cites=cites)
        translate(staff, name)

    # A report follows every citation, so this is a yardstick that suits the machine.
    began = time.time()
    staff.send("status", id=names[-1])
    staff.read_to_end("report")
    report_time = time.time() - began

    journalist = Client(staff.ask("accredit", name="eager", until=FUTURE)["token"])
    latest = journalist.ask("follow", audience="press")["latest"]
    for kind, fields in [("get", {"id": names[-1]}), ("follow", {"after": latest - 1})]:
        began = time.time()
        for _ in range(200):
            journalist.send(kind, audience="press", **fields)
            [document] = journalist.read_to_end("document")
            assert document["public_at"].startswith("9999")
        reports = (time.time() - began) / report_time
        assert reports < 10, f"200 of {kind} took as long as {reports:.0f} reports"

    move_all(staff, journalist, names)


def move_all(staff, journalist, names):
    """Each of these waits for the first, so one request about that moves them all."""
    first = names[0]
    correction = dict(id="fix", release={}, languages=["de"], corrects=first)
    assert staff.error_code("submit", **correction) == "bad_correction"
    assert staff.error_code("submit", cites=[first], **correction) == "too_many_pending"

    for kind, fields in [("withdraw", {}), ("reschedule", {"release": {"public": FUTURE}})]:
        with timed(f"a {kind} that moves them all"):
            staff.ask(kind, id=first, **fields)
            notices = journalist.read_to_end("notice")
        assert [notice["id"] for notice in notices] == names
        assert all(("public_at" in notice) == (kind == "reschedule") for notice in notices)
        for i, notice in enumerate(notices):
            awaited = names[max(i - 64, 0) : i] if kind == "withdraw" and i > 0 else None
            assert notice.get("waits_for") == awaited


with running(NO_TLS="1"):
    for check in [many_readers, largest_document, largest_ring, longest_embargo]:
        with timed(check.__name__):
            check(Client(STAFF_TOKEN))

with running(NO_TLS="1"):
    assert Client().ask("follow", audience="public")["latest"] == 3
