#!/bin/sh
# Runs the C tests of cold and warm air. It has its own build, since it runs beside hosts.sh.
set -eu

out=dist/temperature
stet build --lib c clap.stet -o $out

compile() {
  cc -O2 -Wall -Wextra -Werror -iquote $out "hosts/c/$1.c" $out/clap_rt.c $out/libclap.a \
    -pthread -lm -o "$out/$1"
}

compile temperature_tests
compile sky_tests
compile voice_tests

# These take about as long as the rest, so they run beside them.
$out/temperature_tests &
for celsius in -20 50; do
  $out/sky_tests $celsius
  $out/voice_tests $celsius
done
wait $!
