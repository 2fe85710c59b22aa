#!/bin/sh
# Runs the C tests of the sky again, in the coldest air.
set -eu

out=dist/cold_sky
. hosts/c/build.sh

compile sky_tests
$out/sky_tests -20
