#!/usr/bin/env python3
"""Whatever the store has accepted can go out at once, for each shape of document and more memory.

    PROGRAM=$PWD/tmp/main PORT=7000 slow/capacity_every_shape.py [MIB …]
"""
import os
import sys
import tempfile

sys.path.insert(0, os.path.join(os.path.dirname(os.path.abspath(__file__)), "..", "test"))
from support.capacity_check import check_capacity
from support.everyday import LONG_TAGS

SHAPES = [
    dict(id_size=64, citations=64, languages=["de"], is_held=False),
    dict(id_size=64, citations=64, languages=["de"], is_held=True),
    dict(id_size=64, citations=64, languages=["de"], is_held=False, lead=0.3),
    dict(id_size=64, citations=64, languages=LONG_TAGS, is_held=False),
    dict(id_size=64, citations=0, languages=LONG_TAGS, is_held=False),
    dict(id_size=49, citations=33, languages=["de"], is_held=False),
    dict(id_size=4, citations=64, languages=["de"], is_held=False),
    dict(id_size=4, citations=0, languages=["de"], is_held=False),
]

for mib in map(int, sys.argv[1:] or [128, 256, 512]):
    for shape in SHAPES:
        with tempfile.TemporaryDirectory() as folder:
            os.chdir(folder)
            check_capacity(mib, **shape)
