"""Measures how much memory the running broker takes. This needs Linux."""
import time

from .pressure import stalled


def peak_kib(server, count, requests, token=None):
    """The most that the broker's memory grows by, for this many who ask and never read."""

    def read_kib(field):
        with open(f"/proc/{server.pid}/status") as status:
            return next(int(line.split()[1]) for line in status if line.startswith(field))

    def cpu_ticks():
        with open(f"/proc/{server.pid}/stat") as stat:
            return sum(map(int, stat.read().split()[13:15]))

    def wait_until_idle():
        ticks = -2
        while cpu_ticks() - ticks > 1:
            ticks = cpu_ticks()
            time.sleep(0.5)

    wait_until_idle()
    with open(f"/proc/{server.pid}/clear_refs", "w") as peak:
        peak.write("5")
    before = read_kib("VmRSS")
    with stalled(count, requests, token):
        wait_until_idle()
        return read_kib("VmHWM") - before
