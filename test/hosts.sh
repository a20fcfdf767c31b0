#!/bin/sh
# Builds the library for C, and runs the C tests and the demo. It runs in the package's folder.
set -eu

stet build --lib c chips.stet -o dist/c

# The sanitizers catch a result that's freed twice, used too late or never freed.
build() {
  cc -O1 -Wall -Wextra -Werror -fsanitize=address,undefined -fno-sanitize-recover=all \
    -iquote dist/c "$1" dist/c/chips_rt.c dist/c/libchips.a -pthread -o "dist/$2"
}

for program in tests lending memory waves_match_forecast erasing_costs dragging_costs; do
  build "hosts/c/$program.c" "$program"
  "dist/$program"
done

build hosts/c/demo.c demo
dist/demo > dist/demo.txt
diff hosts/c/demo.txt dist/demo.txt

# Callers copy the README's example, so it has to build and print what the README shows.
readme_block() { sed -n "/^\`\`\`$1\$/,/^\`\`\`\$/{/^\`\`\`/!p;}" README.md; }
mkdir -p dist/readme/out
readme_block c > dist/readme/first_game.c
build dist/readme/first_game.c first_game
dist/first_game > dist/first_game.txt
readme_block text | diff - dist/first_game.txt

# So do the README's own commands. The library that was built above stands in for their release.
cp dist/c/chips* dist/c/libchips.a dist/readme/out
readme_block sh | grep -v '^stet release ' | (cd dist/readme && sh -e) > dist/first_game.txt
readme_block text | diff - dist/first_game.txt
