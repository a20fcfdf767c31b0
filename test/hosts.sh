#!/bin/sh
# Builds the library for C, and runs the C tests and the demo. It runs in the package's folder.
set -eu

stet build --lib c chips.stet -o dist/c

compile() {
  cc -O1 -Wall -Wextra -Werror -iquote dist/c "$@" dist/c/chips_rt.c dist/c/libchips.a -pthread
}

compile -fsanitize=address,undefined -fno-sanitize-recover=all hosts/c/tests.c -o dist/tests
dist/tests

compile -fsanitize=address,undefined -fno-sanitize-recover=all hosts/c/demo.c -o dist/demo
dist/demo > dist/demo.txt
diff hosts/c/demo.txt dist/demo.txt
