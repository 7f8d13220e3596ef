#!/bin/sh
# Runs test/needless_moves.py with more seeds. Run it in an empty folder, with PROGRAM set to the
# program's path.
exec "$(dirname "$0")/../test/needless_moves.py" --all
