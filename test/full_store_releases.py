#!/usr/bin/env python3
"""A full store stops no release and no withdrawal, even across a kill."""
import time

from support.broker import STAFF_TOKEN, Client, running, timestamp
from support.everyday import announce, read_ids, schedule, sleep_until
from support.pressure import fill_store

TAXES = [f"tax-{i:04}" for i in range(3000)]


def prepare():
    """Fills the store, and returns the time at which the taxes are due."""
    staff = Client(STAFF_TOKEN)
    for name in TAXES + ["small", "other"]:
        announce(staff, name, {})
    fill_store(staff)

    due = schedule(TAXES, "press", public_after=3) + 3
    staff.ask("reschedule", id="small", release={"public": timestamp(due + 5)})
    staff.ask("reschedule", id="other", release={"public": timestamp(due + 60)})
    return due


def expect_all_on_time(due, deadline):
    staff, paul = Client(STAFF_TOKEN), Client()
    paul.ask("follow", audience="public", after=0)
    paul.socket.settimeout(deadline - time.time())
    assert read_ids(paul) == TAXES and time.time() < deadline
    sleep_until(due + 5)
    assert read_ids(paul) == ["small"] and time.time() < due + 10
    soon = time.time() + 3
    staff.ask("reschedule", id="other", release={"public": timestamp(soon)})
    staff.ask("withdraw", id="other")
    sleep_until(soon + 1)


def expect_withdrawn():
    assert Client().error_code("get", audience="public", id="other") == "not_found"


def release_when_full():
    with running(NO_TLS="1", STET_MEMORY="128M", DATA="full"):
        due = prepare()
        expect_all_on_time(due, due + 5)
        expect_withdrawn()

    with running(NO_TLS="1", STET_MEMORY="1G", DATA="full"):
        expect_withdrawn()


def release_after_a_kill():
    with running(NO_TLS="1", STET_MEMORY="128M", DATA="killed", exit_code=-9) as server:
        due = prepare()
        sleep_until(due - 2)
        server.kill()

    sleep_until(due + 2)
    with running(NO_TLS="1", STET_MEMORY="128M", DATA="killed"):
        expect_all_on_time(due, due + 7)
        expect_withdrawn()


release_when_full()
release_after_a_kill()
