#!/bin/sh
# Adds README.md's order to the built program, $PROGRAM, and shows it. It runs in an empty folder.
set -eu

"$PROGRAM" add "$(dirname "$0")/../examples/order.json"
"$PROGRAM" show 1001 | grep -q 'Paid  *180.00'
