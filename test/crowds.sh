#!/bin/sh
# Builds the library for C, and times it on crowds of stations. It runs in the package's folder.
set -eu

stet build --lib c gridblend.stet -o dist/crowds
cc -O2 -Wall -Wextra -Werror -iquote dist/crowds hosts/c/crowds.c dist/crowds/libgridblend.a -pthread -lm \
  -o dist/crowds/crowds
dist/crowds/crowds
