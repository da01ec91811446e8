#!/usr/bin/env python3
"""A full store stops no release and no withdrawal, even across a kill, and nor do strangers."""
import time

from support.broker import STAFF_TOKEN, Client, running, timestamp
from support.pressure import (
    FUTURE, NATIONAL, PAST, PROSE, announce, fill_store, fresh_broker, read_bodies, read_ids,
    schedule, sleep_until, strangers,
)

TAXES = [f"tax-{i:04}" for i in range(3000)]


def prepare():
    """Fills the store, and returns the time at which the taxes are due."""
    staff = Client(STAFF_TOKEN)
    for name in TAXES:
        announce(staff, name, {"press": PAST, "public": FUTURE})
    for name in ["small", "other"]:
        announce(staff, name, {})
    fill_store(staff)

    due = schedule(TAXES)
    staff.ask("reschedule", id="small", release={"public": timestamp(due + 5)})
    staff.ask("reschedule", id="other", release={"public": timestamp(due + 10)})
    return due


def expect_all_on_time(due, deadline):
    staff, paul = Client(STAFF_TOKEN), Client()
    paul.ask("follow", audience="public", after=0)
    paul.socket.settimeout(deadline - time.time())
    assert read_ids(paul) == TAXES and time.time() < deadline
    sleep_until(due + 6)
    staff.ask("reschedule", id="other", release={"public": timestamp(due + 11)})
    staff.ask("withdraw", id="other")
    assert read_ids(paul) == ["small"] and time.time() < due + 10
    sleep_until(due + 12)


def expect_withdrawn():
    assert Client().error_code("get", audience="public", id="other") == "not_found"


def release_when_full():
    with running(NO_TLS="1", STET_MEMORY="128M", DATA="full"):
        due = prepare()
        expect_all_on_time(due, due + 5)
        expect_withdrawn()

    with running(NO_TLS="1", STET_MEMORY="1G", DATA="full"):
        expect_withdrawn()


def release_after_a_kill():
    with running(NO_TLS="1", STET_MEMORY="128M", DATA="killed", exit_code=-9) as server:
        due = prepare()
        sleep_until(due - 2)
        server.kill()

    sleep_until(due + 2)
    with running(NO_TLS="1", STET_MEMORY="128M", DATA="killed"):
        expect_all_on_time(due, due + 7)
        expect_withdrawn()


def serve_the_press_past_strangers():
    with fresh_broker("256M") as staff:
        announce(staff, "law", {"public": PAST}, languages=NATIONAL, body=PROSE)
        announce(staff, "budget", {}, body=PROSE)
        token = staff.ask("accredit", name="rita", until=FUTURE)["token"]
        fill_store(staff)
        rita = Client(token)
        latest = rita.ask("follow", audience="press")["latest"]

        with strangers(96):
            due = schedule(["budget"], "press")
            assert read_bodies(rita) == [PROSE] and time.time() < due + 5
            rita = Client(token)
            rita.ask("follow", audience="press", after=latest)
            assert read_bodies(rita) == [PROSE]


release_when_full()
release_after_a_kill()
serve_the_press_past_strangers()
