#!/bin/sh
# Runs the C tests of the air's temperature.
set -eu

out=dist/temperature
. hosts/c/build.sh

compile temperature_tests
$out/temperature_tests
