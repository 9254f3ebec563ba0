#!/bin/sh
# Builds the library for C, and runs the programs in hosts/c and README.md.
# It runs in the package's folder.
set -eu

stet build --lib c gridblend.stet -o dist/c

compile() {
  cc -O2 -Wall -Wextra -Werror -iquote dist/c "${2:-hosts/c}/$1.c" dist/c/libgridblend.a -pthread -lm -o "dist/$1"
}

compile demo
dist/demo > dist/demo.txt
diff hosts/c/demo.expected dist/demo.txt

# The example in README.md prints what the page says it does.
sed -n '/^```c$/,/^```$/p' README.md | grep -v '^```' > dist/example.c
compile example dist
printed=$(dist/example)
grep -qF "It prints \`$printed\`." README.md

compile tests
dist/tests

compile full_size
dist/full_size
