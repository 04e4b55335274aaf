#!/bin/sh
# Runs test/at_size.py on the largest bank that's allowed, which takes several minutes. Start it in
# an empty folder, with the built server's path in PROGRAM and a free port in PORT.
set -e
ENTRIES=500000 ALPHABETS=20 exec "$(dirname "$0")/../test/at_size.py"
