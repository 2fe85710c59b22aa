#!/bin/sh
# Runs the tests that take too long for the gate. Run it from the package's folder.
set -eu

out=dist/slow
. hosts/c/build.sh

compile far_seat_tests
$out/far_seat_tests slow

compile level_tests
$out/level_tests slow

compile slope_tests
$out/slope_tests slow

compile theater
rm -rf $out/run
mkdir $out/run
cd $out/run

# On 10 mm cells, the example lists the wall's echo and plays a telephone's band.
python3 -c "
import wave
with wave.open('actor.wav', 'wb') as file:
    file.setparams((1, 2, 16000, 0, 'NONE', ''))
    file.writeframes(bytes([0, 64]))"
../theater 10 actor.wav > report
test "$(grep -A1 'with the wall' report | grep -cE 'echo (57|58|59|60) ms later')" = 3
grep -q 'from 214 to 3430 Hz' report

# On 7 mm cells, their highest pitch is too high to compare.
../theater 7 > report
grep -q 'A clap at 2417 Hz' report
test "$(grep -c 'first arrival' report)" = 6
../theater 7 2450 > report 2> warning
grep -q 'echoes need 2417 Hz or less' warning
test "$(grep -c 'first arrival' report)" = 0
test "$(grep -c 'the wall changes' report)" = 3
echo "The slow tests passed."
