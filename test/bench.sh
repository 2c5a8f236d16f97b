#!/bin/sh
# Runs the benchmark, and checks how many pauses it finds at each size. It doesn't judge the times.
work=$(mktemp -d) || exit 1
trap 'rm -rf "$work"' EXIT

set -e
stet build bench/main.stet -o "$work/bench"
"$work/bench" > "$work/printed"
sed 's/ [0-9.]* ns a decision, with//' "$work/printed" > "$work/pauses"
diff - "$work/pauses" <<'EXPECTED'
4 tasks: 1665455 pauses
16 tasks: 689448 pauses
64 tasks: 435135 pauses
1024 tasks: 452283 pauses
EXPECTED
