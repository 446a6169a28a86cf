#!/bin/sh
# Builds the library for C, and runs the C callers' tests. It runs in the package's folder.
set -eu

stet build --lib c carrierfit.stet -o dist/c
for program in plan api_test scale_test; do
  cc -O2 -Wall -Wextra -Werror -iquote dist/c hosts/c/$program.c dist/c/libcarrierfit.a -pthread -o dist/$program
done

sh hosts/c/plan_test.sh dist/plan
dist/api_test
dist/scale_test 256
