#!/bin/sh
# Runs the examples in README.md.
set -eu

out=dist/readme
. hosts/c/build.sh

compile theater
python3 hosts/c/readme_tests.py $out
