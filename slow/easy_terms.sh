#!/bin/sh
# Runs test/rotation.py and test/generous.py with more seeds and shapes. Run it in an empty folder,
# with PROGRAM set to the program's path.
set -e
"$(dirname "$0")/../test/rotation.py" --all
"$(dirname "$0")/../test/generous.py" --all
