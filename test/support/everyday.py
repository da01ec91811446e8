"""Sample times, texts and catalogs, and what staff and readers ordinarily do with them."""
import time

from .broker import STAFF_TOKEN, Client, timestamp

PAST = timestamp(time.time() - 60)
FUTURE = "9999-12-31T23:59:59.000Z"

TABLE = '"1";"2"\r\n' * 29_000
PROSE = "Der Regierungsrat hat beschlossen. " * 7_400
CONTROLS = "\x01" * (256 << 10)  # JSON takes six bytes for each of these.

NATIONAL = ["de", "fr", "it", "rm"]
LONG_TAGS = [f"x-{i:033}" for i in range(16)]  # as many as a document may have, and as long
UNKNOWN_IDS = [f"x{i:063}" for i in range(64)]  # the same, for its citations


def ring(size=4990):
    """Each id, with the 64 before it. The first ones cite the last."""
    names = [f"{i:064}" for i in range(size)]
    return {name: [names[i - back] for back in range(1, 65)] for i, name in enumerate(names)}


def chain(size, prefix=""):
    """Each id, with up to 64 before it. The first cites nothing."""
    names = [prefix + str(i).zfill(64 - len(prefix)) for i in range(size)]
    return {name: names[max(i - 64, 0) : i] for i, name in enumerate(names)}


def translate(staff, name, language="de", title="Titel", body="Text"):
    staff.ask("translate", id=name, revision=1, language=language, title=title, body=body)


def announce(staff, name, release, cites=(), languages=("de",), **text):
    """Submits a document, and each of its translations."""
    staff.ask("submit", id=name, release=release, languages=languages, cites=cites)
    for language in languages:
        translate(staff, name, language, **text)


def accredit(staff, name="rita"):
    """Returns the journalist's token."""
    return staff.ask("accredit", name=name, until=FUTURE)["token"]


def follower(audience, token=None):
    client = Client(token)
    client.ask("follow", audience=audience)
    return client


def schedule(names, audience="public", public_after=None):
    """Gives them all one time for this audience, a little after it's done, and returns that."""
    desks = [Client(STAFF_TOKEN) for _ in range(8)]  # whose changes are saved together

    def move_all(release):
        for start in range(0, len(names), len(desks)):
            batch = list(zip(desks, names[start : start + len(desks)]))
            for desk, name in batch:
                desk.send("reschedule", id=name, release=release)
            assert all(desk.read()["type"] == "ok" for desk, _ in batch)

    began = time.time()
    move_all({"public": FUTURE})  # to find out how long this machine takes
    due = time.time() + (time.time() - began) * 3 + 4
    public = timestamp(due + public_after) if public_after else FUTURE
    move_all({"public": public, audience: timestamp(due)})
    for desk in desks:
        desk.close()
    return due


def sleep_until(moment):
    time.sleep(max(moment - time.time(), 0))


def read_ids(reader):
    return [document["id"] for document in reader.read_to_end("document")]


def read_bodies(reader):
    return [text["body"] for text in reader.read_to_end("text")]
