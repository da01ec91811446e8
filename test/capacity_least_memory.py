#!/usr/bin/env python3
"""Whatever the store has accepted can go out at once, with the least memory that's supported."""
from support.capacity_check import check_capacity

check_capacity(128, id_size=64, citations=64, languages=["de"], is_held=False)
