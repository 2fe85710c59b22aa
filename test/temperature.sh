#!/bin/sh
# Runs the C tests of cold and warm air.
set -eu

out=dist/temperature
. hosts/c/build.sh

compile temperature_tests
compile sky_tests
compile voice_tests

# These take about as long as the rest, so they run beside them.
$out/temperature_tests &
for celsius in -20 50; do
  $out/sky_tests $celsius
  $out/voice_tests $celsius
done
wait $!
