#!/usr/bin/env python3
"""A reader who stops reading for 50 s misses nothing, and one who stops for 70 s is cut off.

    PROGRAM=$PWD/tmp/main PORT=7000 slow/patience.py
"""
import contextlib
import os
import sys
import time

sys.path.insert(0, os.path.join(os.path.dirname(os.path.abspath(__file__)), "..", "test"))
from support.broker import fresh_broker
from support.everyday import NATIONAL, PAST, TABLE, announce, read_bodies, sleep_until
from support.pressure import strangers

with fresh_broker("256M") as staff:
    announce(staff, "law", {"public": PAST}, languages=NATIONAL, body=TABLE)
    began = time.time()
    with strangers(2) as (early, late):
        sleep_until(began + 50)
        assert all(read_bodies(early) == [TABLE] * 4 for _ in range(10))

        sleep_until(began + 70)
        ends = 0
        with contextlib.suppress(ConnectionResetError):
            for line in late.lines:  # This times out if the connection is still open.
                ends += line == b'{"type":"end"}\n'
        assert ends < 10
