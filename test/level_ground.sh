#!/bin/sh
# Runs the C tests of level ground against the exact solution.
set -eu

out=dist/level_ground
. hosts/c/build.sh

compile level_tests
$out/level_tests
