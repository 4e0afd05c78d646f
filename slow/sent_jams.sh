#!/bin/sh
# Builds sent_jams.stet for speed, and runs it.
set -e
cd "$(dirname "$0")/.."
stet build slow/sent_jams.stet -o tmp/sent_jams
exec tmp/sent_jams "$@"
