#!/bin/sh
# Builds the library for C, and runs the C programs. It runs in the package's folder.
set -eu

stet build --lib c clap.stet -o dist/c

compile() {
  cc -O2 -Wall -Wextra -Werror -iquote dist/c "hosts/c/$1.c" dist/c/clap_rt.c dist/c/libclap.a \
    -pthread -lm -o "dist/$1"
}

compile tests
dist/tests

compile sky_tests
dist/sky_tests

compile voice_tests
dist/voice_tests

compile theater
rm -rf dist/run
mkdir dist/run
cd dist/run

# The wall is 10 m behind the source, so its echo is about 58 ms late.
../theater 50 > report
test "$(grep -c 'first arrival' report)" = 6
test "$(grep -A1 'with the wall' report | grep -cE 'echo (57|58|59|60) ms later')" = 3
test "$(grep -A1 'without the wall' report | grep -c echo)" = 0

# 400 ms is 3,920 ticks, and each takes two bytes after the header.
test "$(wc -c < row-12-with-wall.wav)" -eq $((44 + 2 * 3920))
test -s wave.ppm

status=0
../theater 50 344 2> refusal || status=$?
test "$status" = 1
grep -q 'up to 343 Hz' refusal

# There are no voice files unless a recording is given.
test ! -e voice-row-12-with-wall.wav
python3 ../../hosts/c/theater_tests.py
