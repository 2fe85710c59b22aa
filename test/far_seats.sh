#!/bin/sh
# Runs the C tests of far seats.
set -eu

out=dist/far_seats
. hosts/c/build.sh

compile far_seat_tests
$out/far_seat_tests
