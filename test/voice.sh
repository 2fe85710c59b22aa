#!/bin/sh
# Runs the C tests of spreading and playing.
set -eu

out=dist/voice
. hosts/c/build.sh

compile voice_tests
$out/voice_tests
