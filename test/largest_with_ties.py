#!/usr/bin/env python3
"""Does as largest.py does, for elections that are full of ties, which take the longest."""
from largest import all_tied, patchy_ties, run

run([dict(shape=all_tied), dict(shape=patchy_ties)])
