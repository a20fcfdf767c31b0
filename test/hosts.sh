#!/bin/sh
# Builds the library for C, and runs the C tests and the demo. It runs in the package's folder.
set -eu

stet build --lib c chips.stet -o dist/c

# The sanitizers catch a result that's freed twice, used too late or never freed.
for program in tests lending memory large demo; do
  cc -O1 -Wall -Wextra -Werror -fsanitize=address,undefined -fno-sanitize-recover=all \
    -iquote dist/c "hosts/c/$program.c" dist/c/chips_rt.c dist/c/libchips.a -pthread -o "dist/$program"
done

dist/tests
dist/lending
dist/memory
dist/large
dist/demo > dist/demo.txt
diff hosts/c/demo.txt dist/demo.txt
