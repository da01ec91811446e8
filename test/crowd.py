#!/usr/bin/env python3
"""However many readers connect, staff and journalists can still get in."""
from support.broker import STAFF_TOKEN, Client, running

SLOTS = 128  # what the listener allows with the memory that it's given below

with running(NO_TLS="1", STET_MEMORY="256M"):
    crowd = [Client() for _ in range(SLOTS)]
    for reader in crowd:
        reader.send("follow", audience="public")
        if reader.read()["type"] == "error":
            reader.close()

    Client(STAFF_TOKEN).ask("journalists")
