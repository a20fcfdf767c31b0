#!/bin/sh
# Plays big games from C, with limits on their time and memory. It runs in the package's folder.
set -eu

stet build --lib c chips.stet -o dist/big

# The sanitizers would add to what's being measured, so these are built as a caller's program is.
for program in repeating growing forecasting; do
  cc -O2 -Wall -Wextra -Werror -iquote dist/big "hosts/c/$program.c" dist/big/chips_rt.c \
    dist/big/libchips.a -pthread -o "dist/big/$program"
  "dist/big/$program"
done
