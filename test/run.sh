#!/bin/sh
# Runs the built program, $PROGRAM, in an empty folder.
set -eu

"$PROGRAM" > out
grep -q "IN GRANDFATHER'S SHOES" out
