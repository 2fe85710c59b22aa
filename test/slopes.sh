#!/bin/sh
# Runs the C tests of smooth slopes.
set -eu

out=dist/slopes
. hosts/c/build.sh

compile slope_tests
$out/slope_tests
