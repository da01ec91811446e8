"""What puts the broker's memory under pressure: a full store, and clients who stop reading."""
import contextlib
import itertools
import json
import time

from .broker import STAFF_TOKEN, Client
from .everyday import UNKNOWN_IDS


def fill_store(staff):
    """Withdrawn documents take up room, but don't count toward the 5,000."""
    for i in itertools.count():
        assert i < 100_000, "the store never filled up"
        staff.send("submit", id=f"filler-{i}", release={}, languages=["de"], cites=UNKNOWN_IDS)
        if (reply := staff.read())["type"] == "error":
            assert reply["code"] == "try_later", reply
            return
        staff.ask("withdraw", id=f"filler-{i}")


@contextlib.contextmanager
def stalled(count, requests, token=None):
    """Connections that sign in with any token, send these requests, and read nothing."""
    sign_in = [{"type": "sign_in", "token": token}] if token else []
    lines = "".join(json.dumps(request) + "\n" for request in sign_in + requests).encode()
    with contextlib.ExitStack() as stack:
        clients = []
        for _ in range(count):
            client = stack.enter_context(contextlib.closing(Client(receive_buffer=4096)))
            client.socket.sendall(lines)
            clients.append(client)
        time.sleep(1)
        yield clients
    time.sleep(1)  # until the broker has let go of their seats


def strangers(count):
    """Members of the public who each ask for the document "law" ten times, and read nothing."""
    return stalled(count, [{"type": "get", "audience": "public", "id": "law"}] * 10)


def stalled_staff(count, kind):
    """Staff who each send one request of this kind, and read nothing."""
    return stalled(count, [{"type": kind}], STAFF_TOKEN)
