#!/bin/sh
# Plays big games from C, with limits on their time and memory. It runs in the package's folder.
#
# It needs nearly 3 GB of memory. repeat_speed.c watches a 101 by 101 grid a wave at a time, and
# undo keeps each of those positions.
set -eu

stet build --lib c chips.stet -o dist/big

# The sanitizers would add to what's being measured, so these are built as a caller's program is.
for program in repeat_speed drawing_costs forecast_speed; do
  cc -O2 -Wall -Wextra -Werror -iquote dist/big "hosts/c/$program.c" dist/big/chips_rt.c \
    dist/big/libchips.a -pthread -o "dist/big/$program"
  "dist/big/$program"
done
