#!/usr/bin/env python3
"""What staff may still do when the store is over its limit, or 5,000 documents are pending."""
import pathlib

from support.broker import STAFF_TOKEN, Client, fresh_broker, running
from support.everyday import FUTURE, UNKNOWN_IDS


def restart_with_less_memory():
    draft = dict(release={}, languages=["de"], cites=UNKNOWN_IDS)
    with running(NO_TLS="1", STET_MEMORY="256M"):
        staff = Client(STAFF_TOKEN)
        for i in range(4000):
            staff.ask("submit", id=f"d{i}", **draft)

    with open("log", "w") as log, running(NO_TLS="1", STET_MEMORY="128M", log=log):
        staff = Client(STAFF_TOKEN)
        text = dict(id="d0", revision=1, title="Titel", body="Text")
        assert staff.error_code("submit", id="new", **draft) == "try_later"
        assert staff.error_code("translate", language="fr", **text) == "try_later"
        assert staff.ask("translate", language="de", **text)["type"] == "ok"
        assert staff.ask("submit", id="d1", replaces=1, **draft)["type"] == "submitted"
        assert staff.ask("withdraw", id="d2")["type"] == "ok"
        assert staff.error_code("submit", id="new", **draft) == "try_later"
    assert "KiB over its limit" in pathlib.Path("log").read_text()


def bring_back_one_too_many():
    with fresh_broker("128M") as staff:
        staff.ask("submit", id="old", release={}, languages=["de"])
        staff.ask("withdraw", id="old")
        for i in range(5000):
            staff.ask("submit", id=f"d{i}", release={}, languages=["de"])

        plan = dict(id="old", release={"public": FUTURE})
        assert staff.error_code("reschedule", **plan) == "too_many_pending"
        staff.send("status", id="old")
        assert [report["stage"] for report in staff.read_to_end("report")] == ["withdrawn"]
        staff.ask("withdraw", id="d0")
        assert staff.ask("reschedule", **plan)["type"] == "ok"


restart_with_less_memory()
bring_back_one_too_many()
