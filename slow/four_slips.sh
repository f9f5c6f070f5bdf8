#!/bin/sh
# The longest search, with the most slips that may be asked for. Run it in an empty folder, with the
# built program's path in PROGRAM.
set -eu
MAX_SLIPS=4 exec "$(dirname "$0")/../test/longest_search.sh"
