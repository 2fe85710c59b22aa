#!/bin/sh
# Runs the C tests of the sky.
set -eu

out=dist/sky
. hosts/c/build.sh

compile sky_tests
$out/sky_tests
