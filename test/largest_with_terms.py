#!/usr/bin/env python3
"""Does as largest.py does, under the optional terms."""
from largest import DISTRICTS, all_tied, impossible, lopsided, ordinary, run, wild

LEADERS = {"leader_gets_seat": True}
ALL_TERMS = {"threshold_percent": 0.5, "district_threshold_percent": 1, "vote_per_seat": True,
             **LEADERS}

run([
    dict(shape=ordinary, terms=ALL_TERMS, seats=[1, 4, 25] * (DISTRICTS // 3)),
    dict(shape=lopsided, terms=LEADERS),
    dict(shape=impossible, terms=LEADERS),
    # Every seat is promised.
    dict(shape=wild, terms=LEADERS, seats=[1] * DISTRICTS),
    # The longest result: every party leads and reaches the threshold everywhere, and JSON doubles
    # the length of each name. It's also the longest election to extend.
    dict(shape=all_tied, terms=ALL_TERMS, pad='"', is_extended=True),
])
