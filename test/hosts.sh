#!/bin/sh
# Builds the library for C, and tests it from there. It runs in the package's folder.
set -eu

stet build --lib c las.stet -o dist/c
library="-Idist/c dist/c/las_rt.c dist/c/las_try.c dist/c/liblas.a -pthread"

cc -Wall -Wextra -Werror -g -fsanitize=address,undefined hosts/c/test_las.c $library -o dist/test_las
dist/test_las

cc -Wall -Wextra -Werror -O2 hosts/c/las_load.c $library -o dist/las_load
LAS_LOAD=dist/las_load python3 -B -m unittest discover -s hosts/c
