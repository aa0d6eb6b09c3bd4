#!/bin/sh
# Builds the library for C++, and runs the C++ tests. It runs in the package's folder.
set -eu

stet build --lib c despeck.stet -o dist/c
make -s -B -j4 -f hosts/cpp/Makefile
dist/tests
dist/dive_tests
dist/size_tests
python3 hosts/cpp/test_clean_ppm.py dist/clean_ppm
