#!/bin/sh
# Runs the C tests of the header.
set -eu

out=dist/header
. hosts/c/build.sh

compile tests
$out/tests
