#!/bin/sh
# Runs test/ranking.py with its whole grid of late joiners. Run it in an empty folder, with PROGRAM
# set to the program's path.
exec "$(dirname "$0")/../test/ranking.py" --all
