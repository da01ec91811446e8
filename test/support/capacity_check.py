"""Fills the store with documents that could all go at once, and then does its worst."""
import contextlib
import itertools
import os
import time
from concurrent.futures import ThreadPoolExecutor

from .broker import STAFF_TOKEN, Client, running, timestamp
from .everyday import (
    CONTROLS, FUTURE, LONG_TAGS, NATIONAL, PAST, accredit, announce, follower, read_bodies,
    read_ids, schedule, sleep_until, translate,
)
from .pressure import stalled_staff, strangers

MAX_PENDING = 4998  # which leaves room for two others


def load(staff, id_size, citations, languages, is_held):
    """Submits documents until the store is full, and returns those that can be pending at once.

    Each cites those before it, or if it's held, ids that nothing has. All are withdrawn.
    """
    names = []
    for i in itertools.count():
        name = f"{i:0{id_size}}"
        unknown = [f"x{i * 64 + k:0{id_size - 1}}" for k in range(citations)]
        cites = unknown if is_held else names[max(i - citations, 0) : i]
        required = languages if i < MAX_PENDING else languages[:1]  # Those won't be translated.
        staff.send("submit", id=name, release={}, languages=required, cites=cites)
        if (reply := staff.read())["type"] == "error":
            assert reply["code"] == "try_later", reply
            return names[:MAX_PENDING]

        for language in required if i < MAX_PENDING else []:
            translate(staff, name, language)
        staff.ask("withdraw", id=name)
        names.append(name)


def fill_cache(mib):
    """The store keeps short texts that have been read, in up to an eighth of the memory."""
    reader = Client()
    for name in library(mib):
        reader.send("get", audience="public", id=name)
        read_bodies(reader)
    reader.close()


def library(mib):
    return [f"library-{i}" for i in range(min(mib // 8, 32) * 24)]


def watch_until_published(name):
    watcher = Client(STAFF_TOKEN)
    watcher.send("watch")
    wanted = f'"id":"{name}","revision":1,"stage":"published"'.encode()
    assert any(wanted in line for line in watcher.lines), "the watcher was cut off"


def check_capacity(mib, lead=None, **shape):
    """With a lead, the press's release is that many seconds before the public's."""
    settings = dict(NO_TLS="1", STET_MEMORY=f"{mib}M", DATA=f"data-{time.time()}")
    with running(**settings):
        staff = Client(STAFF_TOKEN)
        token = accredit(staff)
        announce(staff, "law", {"public": PAST}, languages=NATIONAL, body=CONTROLS)
        for name in library(mib):
            body = os.urandom(1500).hex()
            announce(staff, name, {"public": PAST}, languages=LONG_TAGS, body=body)
        for name in ["last", "other"]:
            announce(staff, name, {})
        names = load(staff, **shape)

    with running(**settings), contextlib.ExitStack() as crowds:
        staff, rita = Client(STAFF_TOKEN), follower("press", token)
        fill_cache(mib)
        due = schedule(names, "press", public_after=lead) if lead else schedule(names)
        staff.ask("reschedule", id="last", release={"public": timestamp(due + 3)})

        # The public takes its whole share of the seats, and staff most of theirs. README.md says
        # why staff mustn't stall across two releases of the same documents.
        watching = ThreadPoolExecutor().submit(watch_until_published, "last")
        crowds.enter_context(strangers(mib * 3 // 8))
        if not lead:
            crowds.enter_context(stalled_staff(mib // 64 - 1, "watch"))
            crowds.enter_context(stalled_staff(mib // 32, "pending"))

        sleep_until(due)
        while time.time() < due + 3:
            staff.ask("reschedule", id="other", release={"public": FUTURE})
            staff.ask("withdraw", id="other")

        expected, released = ["last"] + ([] if shape["is_held"] else names), []
        rita.socket.settimeout(10)
        while len(released) < len(expected):
            heading = rita.read()
            assert heading["at"] < timestamp(due + 8), heading
            released += read_ids(rita)
        assert sorted(released) == sorted(expected)
        watching.result()

        staff.send("pending")
        assert len(staff.read_to_end("report")) == len(names) + 1 - len(released)
        print(f"{mib} MiB held {len(names)} of {shape}")
