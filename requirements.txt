# src/outline.py uses only Python's standard library.
