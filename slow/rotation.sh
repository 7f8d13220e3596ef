#!/bin/sh
# Runs test/rotation.py with more seeds and shapes. Run it in an empty folder, with PROGRAM set to
# the program's path.
exec "$(dirname "$0")/../test/rotation.py" --all
