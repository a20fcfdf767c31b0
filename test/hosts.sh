#!/bin/sh
# Builds the library for C, and runs the C tests and the demo. It runs in the package's folder.
set -eu

stet build --lib c chips.stet -o dist/c

# The sanitizers catch a result that's freed twice, used too late or never freed.
build() {
  cc -O1 -Wall -Wextra -Werror -fsanitize=address,undefined -fno-sanitize-recover=all \
    -iquote dist/c "$1" dist/c/chips_rt.c dist/c/libchips.a -pthread -o "dist/$2"
}

for program in tests lending memory waves_match_forecast erasing_costs dragging_costs; do
  build "hosts/c/$program.c" "$program"
  "dist/$program"
done

build hosts/c/demo.c demo
dist/demo > dist/demo.txt
diff hosts/c/demo.txt dist/demo.txt

# Callers copy the README's sample, so it has to build and print what its comment says.
sed -n '/^```c$/,/^```$/{/^```/!p;}' README.md > dist/sample.c
build dist/sample.c sample
dist/sample > dist/sample.txt
printf '0 2 1\n1 0 2\n' | diff - dist/sample.txt
