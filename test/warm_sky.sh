#!/bin/sh
# Runs the C tests of the sky again, in the warmest air.
set -eu

out=dist/warm_sky
. hosts/c/build.sh

compile sky_tests
$out/sky_tests 50
