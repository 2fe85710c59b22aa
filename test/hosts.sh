#!/bin/sh
# Runs the C tests of the header and the sky, and then the example.
set -eu

out=dist/hosts
. hosts/c/build.sh

compile tests
$out/tests

compile sky_tests
$out/sky_tests

compile theater
rm -rf $out/run
mkdir $out/run
cd $out/run

# The wall is 10 m behind the source, so its echo is about 58 ms late.
../theater 50 > report
test "$(grep -c 'first arrival' report)" = 6
test "$(grep -A1 'with the wall' report | grep -cE 'echo (57|58|59|60) ms later')" = 3
test "$(grep -A1 'without the wall' report | grep -c echo)" = 0

# 400 ms is 3,920 ticks, and each takes two bytes after the header.
test "$(wc -c < row-12-with-wall.wav)" -eq $((44 + 2 * 3920))
test -s wave.ppm

status=0
../theater 50 344 2> refusal || status=$?
test "$status" = 1
grep -q 'up to 343 Hz' refusal

# There are no voice files unless a recording is given.
test ! -e voice-row-12-with-wall.wav
python3 ../../../hosts/c/theater_tests.py
