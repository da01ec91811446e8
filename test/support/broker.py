"""Starts the built broker, and talks to it, for the scripts in test/."""
import contextlib
import datetime
import json
import os
import secrets
import socket
import subprocess
import tempfile

PORT = int(os.environ["PORT"])
STAFF_TOKEN = secrets.token_hex(16)


@contextlib.contextmanager
def running(exit_code=0, log=None, **settings):
    server = subprocess.Popen(
        [os.environ["PROGRAM"], "--listen", f"127.0.0.1:{PORT}"],
        env={**os.environ, "STAFF_TOKENS": f"anna:{STAFF_TOKEN}", **settings},
        stdout=subprocess.PIPE,
        stderr=log,
    )
    try:
        assert server.stdout.readline().startswith(b"listening"), "the broker didn't start"
        yield server
        server.terminate()
        assert server.wait(20) == exit_code, "the broker didn't stop cleanly"
    finally:
        server.kill()


@contextlib.contextmanager
def fresh_broker(memory):
    """Gives a staff connection to a broker that has no data."""
    with tempfile.TemporaryDirectory(dir=".") as data:
        with running(NO_TLS="1", STET_MEMORY=memory, DATA=data):
            yield Client(STAFF_TOKEN)


def timestamp(seconds):
    return datetime.datetime.fromtimestamp(seconds, datetime.timezone.utc).isoformat()


class Client:
    def __init__(self, token=None, tls=None, receive_buffer=None):
        self.socket = socket.socket()
        self.socket.settimeout(60)
        if receive_buffer:
            self.socket.setsockopt(socket.SOL_SOCKET, socket.SO_RCVBUF, receive_buffer)
        self.socket.connect(("127.0.0.1", PORT))
        if tls:
            self.socket = tls.wrap_socket(self.socket, server_hostname="127.0.0.1")
        self.lines = self.socket.makefile("rb")
        if token:
            self.ask("sign_in", token=token)

    def close(self):
        self.lines.close()
        self.socket.close()

    def send(self, kind, **fields):
        self.socket.sendall(json.dumps({"type": kind, **fields}).encode() + b"\n")

    def read(self):
        return json.loads(self.lines.readline())

    def ask(self, kind, **fields):
        self.send(kind, **fields)
        reply = self.read()
        assert reply["type"] != "error", reply
        return reply

    def error_code(self, kind, **fields):
        self.send(kind, **fields)
        return self.read()["code"]

    def read_to_end(self, kind):
        """Reads up to the next "end", and returns the messages of one kind."""
        found = []
        while (message := self.read())["type"] != "end":
            assert message["type"] != "error", message
            if message["type"] == kind:
                found.append(message)
        return found
