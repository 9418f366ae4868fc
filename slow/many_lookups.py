#!/usr/bin/env python3
"""Times --doubts in the built program, $PROGRAM, on 200,000 lines with 900 lookups."""
import sys
from pathlib import Path

sys.dont_write_bytecode = True
sys.path.insert(0, str(Path(__file__).resolve().parent.parent / "test"))
from lookup_ring import check_doubts

check_doubts(functions_per_file=110)
