#!/bin/sh
# Runs the C tests of playing again, in the coldest and the warmest air.
set -eu

out=dist/voice_in_other_air
. hosts/c/build.sh

compile voice_tests
$out/voice_tests -20
$out/voice_tests 50
