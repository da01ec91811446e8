#!/usr/bin/env python3
"""With a certificate, the broker speaks TLS and nothing else."""
import ssl
import subprocess
import time

from support.broker import STAFF_TOKEN, Client, running, timestamp
from support.everyday import announce

subprocess.run(
    "openssl req -x509 -newkey rsa:2048 -nodes -keyout key.pem -out cert.pem -days 1"
    " -subj /CN=broker -addext subjectAltName=IP:127.0.0.1".split(),
    check=True,
    capture_output=True,
)
trust = ssl.create_default_context(cafile="cert.pem")

with running(TLS_CERT="cert.pem", TLS_KEY="key.pem"):
    staff, reader = Client(STAFF_TOKEN, trust), Client(tls=trust)
    reader.ask("follow", audience="public")
    now = timestamp(time.time())
    announce(staff, "law", {"public": now}, languages=["fr"], title="Arrêté", body="…")
    assert [text["title"] for text in reader.read_to_end("text")] == ["Arrêté"]

    plain = Client()
    plain.send("get", audience="public", id="law")
    try:
        assert b"law" not in plain.lines.read()
    except ConnectionResetError:
        pass  # That is how the listener ends a failed handshake.
