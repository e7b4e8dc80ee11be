#!/bin/sh
# Builds the library as firmware would, and runs the C caller. It runs in the package's folder.
# An argument says how many days to simulate for each fault.
set -e

stet build --lib c --freestanding gauge.stet -o dist/c

build() {
  cc -O2 -Wall -Wextra -Werror -Idist/c "hosts/c/$1.c" \
    hosts/c/battery.c hosts/c/road.c hosts/c/fault.c hosts/c/day.c \
    dist/c/gauge_rt.c dist/c/libgauge.a -lm -o "dist/$1"
}

# README.md's example has to print what README.md says it does.
sed -n '/^```c$/,/^```$/p' README.md | grep -v '^```' > dist/readme.c
cc -O2 -Idist/c dist/readme.c dist/c/gauge_rt.c dist/c/libgauge.a -o dist/readme
grep -F "that prints \`$(dist/readme)\`" README.md

build zeroed
dist/zeroed

build records
dist/records

build demo
dist/demo | grep 'Times left short: 0'
dist/demo lfp 7 healthy switches-off | grep 'Times left short: 0'

build check
checks=
for pack in lead-acid lfp nmc; do
  dist/check $pack "$@" > dist/$pack.txt &
  checks="$checks $!"
done

status=0
for check in $checks; do wait "$check" || status=1; done
cat dist/lead-acid.txt dist/lfp.txt dist/nmc.txt
exit $status
