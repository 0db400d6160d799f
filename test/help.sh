#!/bin/sh
# --help lists the options, and exits with 0. It never returns from main, so main.tests can't try it.
set -e
"$PROGRAM" --help > help.txt
grep -e '--line NUMBER' help.txt
grep -e '--hills' help.txt
