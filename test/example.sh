#!/bin/sh
# Runs the tests of the example.
set -eu

out=dist/example
. hosts/c/build.sh

compile theater
python3 hosts/c/theater_tests.py $out/theater
