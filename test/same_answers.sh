#!/bin/sh
# Checks that the built program, $PROGRAM, prints what the first version did for two sizes of the
# batch. These are large enough for every search to use all its jobs, bands and waves.
set -eu

batch="$(dirname "$0")/../slow/batch.py"
"$batch" "$PROGRAM" -32
"$batch" "$PROGRAM" -128
