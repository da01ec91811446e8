#!/usr/bin/env python3
"""However many readers connect, staff and journalists can still get in."""
import socket
import time
from concurrent.futures import ThreadPoolExecutor

from support.broker import STAFF_TOKEN, Client, running, timestamp
from support.everyday import accredit, announce, follower

SLOTS = 128  # what the listener allows with the memory that it's given below
PUBLIC_SEATS, READER_SEATS, TOKEN_SEATS = 96, 112, 4

# Each request after which a reader's connection stays open.
SIGN_IN = ("sign_in", {})
FOLLOW_PUBLIC = ("follow", {"audience": "public"})
FOLLOW_PRESS = ("follow", {"audience": "press"})
GET_PUBLIC = ("get", {"audience": "public", "id": "law"})
GET_PRESS = ("get", {"audience": "press", "id": "law"})
STAFF_ONLY = ("pending", {})
REQUESTS = [FOLLOW_PUBLIC, FOLLOW_PRESS, GET_PUBLIC, GET_PRESS, STAFF_ONLY]
PRESS_REQUESTS = [SIGN_IN, FOLLOW_PRESS, GET_PUBLIC, GET_PRESS, STAFF_ONLY]  # from a press seat


def leave(client):
    """Returns once the broker has let go of the connection."""
    client.socket.shutdown(socket.SHUT_WR)
    client.lines.read()
    client.close()


def stays(client, request, token=None):
    kind, fields = request
    client.send(kind, **({"token": token} if request is SIGN_IN else fields))
    if client.read().get("code") != "busy":
        return True
    client.close()
    return False


def gather(request, token=None, tries=SLOTS):
    """Returns those who got in."""
    crowd = (Client() for _ in range(tries))
    if token:
        crowd = (client for client in crowd if stays(client, SIGN_IN, token))
    return [client for client in crowd if stays(client, request, token)]


def check(crowd, size, has_room_for_press):
    colleague = Client(STAFF_TOKEN)
    colleague.ask("journalists")
    leave(colleague)
    if has_room_for_press:
        leave(follower("press", rita))

    assert len(crowd) == size, len(crowd)
    for client in crowd:
        leave(client)


with running(NO_TLS="1", STET_MEMORY="256M"):
    staff = Client(STAFF_TOKEN)
    rita = accredit(staff, "rita")

    for request in REQUESTS:
        check(gather(request), PUBLIC_SEATS, has_room_for_press=True)

    # Once the public's share is taken, a token has four connections, and can replace one.
    crowd, urs = gather(FOLLOW_PUBLIC), accredit(staff, "urs")
    own = gather(FOLLOW_PRESS, urs, tries=TOKEN_SEATS)
    assert not stays(Client(), SIGN_IN, urs), "a fifth connection got in"
    check([], 0, has_room_for_press=True)
    leave(own.pop())
    own += gather(FOLLOW_PRESS, urs, tries=1)
    check(crowd + own, PUBLIC_SEATS + TOKEN_SEATS, has_room_for_press=True)

    # Its further connections take the public's seats, and are treated like its first four.
    crowd = gather(FOLLOW_PRESS, urs, tries=120)
    assert len(crowd) == PUBLIC_SEATS + TOKEN_SEATS, len(crowd)
    assert not stays(Client(), FOLLOW_PUBLIC)
    [other] = gather(FOLLOW_PRESS, rita, tries=1)
    announce(staff, "tax", {"press": timestamp(time.time())}, title="Steuer")
    for client in crowd + [other]:
        assert [text["title"] for text in client.read_to_end("text")] == ["Steuer"]
    staff.ask("revoke", name="urs")
    assert all(client.read()["code"] == "not_accredited" for client in crowd)
    for client in crowd + [other]:
        leave(client)

    # That holds whatever they ask for, and if they come at the same time.
    for request in PRESS_REQUESTS:
        urs = accredit(staff, "urs")
        with ThreadPoolExecutor(8) as pool:
            groups = list(pool.map(lambda _: gather(request, urs, tries=15), range(8)))
        check(sum(groups, []), PUBLIC_SEATS + TOKEN_SEATS, has_room_for_press=True)

    # Several journalists can fill the press's seats, and then staff have to be able to revoke them.
    for request in PRESS_REQUESTS:
        groups = [gather(request, accredit(staff, f"j{i}"), tries=SLOTS // 8) for i in range(8)]
        check(sum(groups, []), READER_SEATS, has_room_for_press=False)

    # Nor can they keep those seats afterwards, by asking for something else beforehand or since.
    crowd = gather(FOLLOW_PUBLIC, accredit(staff, "urs"))
    staff.ask("revoke", name="urs")
    check(crowd, PUBLIC_SEATS, has_room_for_press=True)
    for request in REQUESTS:
        crowd = gather(SIGN_IN, accredit(staff, "urs"))
        staff.ask("revoke", name="urs")
        crowd = [client for client in crowd if stays(client, request)]
        check(crowd, PUBLIC_SEATS, has_room_for_press=True)

    # Those who never finish a request are evicted, once they've had five seconds.
    for beginning in [b"", b'{"type":']:
        crowd = [Client() for _ in range(SLOTS - 1)]
        for client in crowd:
            client.socket.sendall(beginning)
        time.sleep(6)
        check([], 0, has_room_for_press=True)
        for client in crowd:
            client.close()
