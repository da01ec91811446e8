"""What puts the broker's memory under pressure: long texts, large catalogs and stalled readers."""
import contextlib
import itertools
import json
import tempfile
import time

from .broker import STAFF_TOKEN, Client, running, timestamp

PAST = timestamp(time.time() - 60)
FUTURE = "9998-01-01T00:00:00.000Z"
TABLE = '"1";"2"\r\n' * 29_000
PROSE = "Der Regierungsrat hat beschlossen. " * 7_400
CONTROLS = "\x01" * (256 << 10)  # JSON takes six bytes for each of these.
NATIONAL = ["de", "fr", "it", "rm"]
GET_LAW = {"type": "get", "audience": "public", "id": "law"}


@contextlib.contextmanager
def fresh_broker(memory):
    """Gives a staff connection to a broker that has no data."""
    with tempfile.TemporaryDirectory(dir=".") as data:
        with running(NO_TLS="1", STET_MEMORY=memory, DATA=data):
            yield Client(STAFF_TOKEN)


def announce(staff, name, release, cites=(), languages=("de",), body="Text"):
    staff.ask("submit", id=name, release=release, languages=languages, cites=cites)
    for language in languages:
        staff.ask("translate", id=name, revision=1, language=language, title="Titel", body=body)


def ring(size=4990):
    """Each id, with the 64 before it."""
    names = [f"{i:064}" for i in range(size)]
    return {name: [names[i - back] for back in range(1, 65)] for i, name in enumerate(names)}


def fill_store(staff):
    """Withdrawn documents take up room, but don't count toward the 5,000."""
    cites = [f"x{i:063}" for i in range(64)]
    for i in itertools.count():
        assert i < 100_000, "the store never filled up"
        staff.send("submit", id=f"filler-{i}", release={}, languages=["de"], cites=cites)
        if (reply := staff.read())["type"] == "error":
            assert reply["code"] == "try_later", reply
            return
        staff.ask("withdraw", id=f"filler-{i}")


def schedule(names, audience="public", public_after=None):
    """Gives them all one time for this audience, a little after it's done, and returns that."""
    desks = [Client(STAFF_TOKEN) for _ in range(8)]  # whose changes are saved together

    def move_all(release):
        for start in range(0, len(names), len(desks)):
            batch = list(zip(desks, names[start : start + len(desks)]))
            for desk, name in batch:
                desk.send("reschedule", id=name, release=release)
            assert all(desk.read()["type"] == "ok" for desk, _ in batch)

    began = time.time()
    move_all({"public": FUTURE})  # to find out how long this machine takes
    due = time.time() + (time.time() - began) * 3 + 4
    public = timestamp(due + public_after) if public_after else FUTURE
    move_all({"public": public, audience: timestamp(due)})
    for desk in desks:
        desk.close()
    return due


def sleep_until(moment):
    time.sleep(max(moment - time.time(), 0))


def journalist(staff, name="rita"):
    return Client(staff.ask("accredit", name=name, until=FUTURE)["token"])


def read_ids(reader):
    return [document["id"] for document in reader.read_to_end("document")]


def read_bodies(reader):
    return [text["body"] for text in reader.read_to_end("text")]


@contextlib.contextmanager
def strangers(count, requests=(GET_LAW,) * 10):
    """Connections that send these requests, and read nothing."""
    with contextlib.ExitStack() as stack:
        clients = []
        for _ in range(count):
            client = stack.enter_context(contextlib.closing(Client(receive_buffer=4096)))
            client.socket.sendall("".join(json.dumps(line) + "\n" for line in requests).encode())
            clients.append(client)
        time.sleep(1)
        yield clients
    time.sleep(1)  # until the broker has let go of their seats


def peak_kib(server, count, requests):
    """The most that the broker's memory grows by, for this many who ask and never read."""

    def read_kib(field):
        with open(f"/proc/{server.pid}/status") as status:
            return next(int(line.split()[1]) for line in status if line.startswith(field))

    def cpu_ticks():
        with open(f"/proc/{server.pid}/stat") as stat:
            return sum(map(int, stat.read().split()[13:15]))

    def wait_until_idle():
        ticks = -2
        while cpu_ticks() - ticks > 1:
            ticks = cpu_ticks()
            time.sleep(0.5)

    wait_until_idle()
    with open(f"/proc/{server.pid}/clear_refs", "w") as peak:
        peak.write("5")
    before = read_kib("VmRSS")
    with strangers(count, requests):
        wait_until_idle()
        return read_kib("VmHWM") - before
