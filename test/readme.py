#!/usr/bin/env python3
"""The example in README.md runs as it's shown, and README.md lists every error code."""
import pathlib
import re
import subprocess
import time

from support.broker import PORT, running

project = pathlib.Path(__file__).parent.parent
readme = (project / "README.md").read_text(encoding="utf-8")


def run_example():
    start, example, shown = re.findall(r"^```\w+\n(.*?)^```$", readme, re.M | re.S)
    settings = re.fullmatch(r"stet build\n(.*) tmp/main --listen 127.0.0.1:7000\n", start)[1]
    with running(**dict(setting.split("=") for setting in settings.split())):
        began = time.strftime("%Y-%m-%dT%H:%M:%S.000Z", time.gmtime())
        command = example.replace("7000", str(PORT))
        printed = subprocess.check_output(command, shell=True, encoding="utf-8")
        ended = time.strftime("%Y-%m-%dT%H:%M:%S.000Z", time.gmtime())

    press_time, token = r'"press":\{"state":"held","due":"(.*?)"', r'"token":"([0-9a-f]{32})"'
    assert began <= re.search(press_time, printed)[1] <= ended
    for varying in [press_time, token]:
        shown = shown.replace(re.search(varying, shown)[1], re.search(varying, printed)[1])
    assert printed == shown, printed


def compare_error_codes():
    source = (project / "src/rejection.stet").read_text(encoding="utf-8")
    table = readme.split("\n## Errors\n")[1].split("\n## ")[0]
    listed = re.findall(r"^\| `(\w+)`", table, re.M)
    assert sorted(listed) == sorted(re.findall(r"^  (\w+) +\|", source, re.M) + ["bad_request"])


run_example()
compare_error_codes()
