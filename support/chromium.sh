#!/bin/sh
# Starts $REAL_CHROME for test/play.sh, with networking in the browser's own process.
#
# The screenshot script kills that process alone, and then removes its profile folder. A separate
# network process would outlive it and save "Network Persistent State" there, which fails the removal
# with ENOTEMPTY.
exec "$REAL_CHROME" --enable-features=NetworkServiceInProcess2 "$@"
