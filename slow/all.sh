#!/bin/sh
# Runs the tests that take too long for the gate. Run it from the package's folder.
set -eu

out=dist/slow
. hosts/c/build.sh

compile far_seat_tests
$out/far_seat_tests slow

compile level_tests
$out/level_tests slow

compile slope_tests
$out/slope_tests slow

compile theater
python3 hosts/c/theater_tests.py $out/theater slow
echo "The slow tests passed."
