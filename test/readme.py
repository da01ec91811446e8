#!/usr/bin/env python3
"""The example in README.md gets the replies that it shows."""
import pathlib
import time

from support.broker import Client, running

readme = (pathlib.Path(__file__).parent.parent / "README.md").read_text(encoding="utf-8")
example = readme.split("## An example")[1].split("\n## ")[0]
example = example.replace("NOW", time.strftime("%Y-%m-%dT%H:%M:%S.000Z", time.gmtime()))
lines = [line.strip() for line in example.splitlines() if line.startswith("    ")]
assert lines, "there is no example"

with running(NO_TLS="1", STAFF_TOKENS="anna:use-32-random-hex-digits"):
    client = Client()
    for line in lines:
        if line.startswith("> "):
            client.socket.sendall(line[2:].encode() + b"\n")
        else:
            reply = client.lines.readline().decode().strip()
            assert reply == line, reply
