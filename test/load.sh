#!/bin/sh
# Runs the benchmark's load once, since only a built program uses threads and vector instructions.
# The checksums are those that the package gave before it was tuned, when it only worked on runs.
set -eu

folder=$(mktemp -d)
trap 'rm -r "$folder"' EXIT
stet build bench/load.stet -o "$folder/load"
"$folder/load" 1 > "$folder/printed"
grep checksum "$folder/printed" > "$folder/found"
diff - "$folder/found" <<END
ocean: checksum 290295084783142
part: checksum 97916427406007
porous: checksum 89533795854437
END
