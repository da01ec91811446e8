#!/usr/bin/env python3
"""Staff get their reports on the largest catalog, even when the store is full."""
import time

from support.broker import STAFF_TOKEN, Client, fresh_broker
from support.everyday import FUTURE, PAST, announce, chain, ring
from support.pressure import fill_store


def watch_the_ring(memory, watcher_count):
    with fresh_broker(memory) as staff:
        linked = ring()
        for name, cites in linked.items():
            staff.ask("submit", id=name, release={"public": FUTURE}, languages=["de"], cites=cites)
        watchers = [Client(STAFF_TOKEN) for _ in range(watcher_count)]
        for watcher in watchers:
            watcher.send("watch")
        for watcher in watchers:
            assert len(watcher.read_to_end("report")) == len(linked)

        for name in ["new", "newer"]:
            staff.ask("submit", id=name, release={}, languages=["de"])
            for watcher in watchers:
                assert [report["id"] for report in watcher.read_to_end("report")] == [name]


def share_out_watching():
    with fresh_broker("256M") as staff:
        watchers = [Client(STAFF_TOKEN) for _ in range(4)]
        assert all(watcher.ask("watch")["type"] == "end" for watcher in watchers)
        assert Client(STAFF_TOKEN).error_code("watch") == "busy"
        assert staff.ask("pending")["type"] == "end"
        assert watchers[0].ask("pending")["type"] == "stopped"
        assert staff.ask("watch")["type"] == "end"


def free_a_watchers_place():
    with fresh_broker("128M"):
        first, second, third = (Client(STAFF_TOKEN) for _ in range(3))
        assert first.ask("watch")["type"] == second.ask("watch")["type"] == "end"
        assert third.error_code("watch") == "busy" and third.lines.read() == b""
        first.close()
        time.sleep(1)
        assert Client(STAFF_TOKEN).ask("watch")["type"] == "end"


def report_when_full():
    with fresh_broker("256M") as staff:
        linked = chain(4999)
        names = list(linked)
        for name, cites in linked.items():
            announce(staff, name, {"press": PAST, "public": FUTURE}, cites)
        fill_store(staff)
        for kind, fields in [("pending", {}), ("status", {"id": names[-1]})] * 3:
            staff.send(kind, **fields)
            assert sorted(report["id"] for report in staff.read_to_end("report")) == names


watch_the_ring("256M", 1)
watch_the_ring("512M", 4)
share_out_watching()
free_a_watchers_place()
report_when_full()
