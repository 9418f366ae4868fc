#!/usr/bin/env python3
"""Times --doubts in the built program, $PROGRAM, on 40,000 lines with 900 lookups.

slow/many_lookups.py has as many lookups, and five times the code.
"""
import sys

sys.dont_write_bytecode = True
from lookup_ring import check_doubts

check_doubts(functions_per_file=20)
