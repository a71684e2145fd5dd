#!/bin/sh
# Runs the whole night through an optimized build. The digests cover every counter's checksum and
# estimate in every report, and come from the package as it was before it was tuned.
set -e
stet build bench/night.stet -o tmp/night
tmp/night > tmp/night.txt
diff - tmp/night.txt <<END
staying: 12315807 situations, digest 81d89b136b4bae0f
texts: 12340786 situations, digest 49f5aea1fb3127e3
hopping: 12413490 situations, digest afddca55743420c1
batches: 12413490 situations, digest afddca55743420c1
END
