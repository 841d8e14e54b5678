#!/bin/sh
# Opens as many of the longest tips at once as README.md says can be, so that no limit of the
# server's is lower. It takes about two minutes, so run it by hand, after `stet build`.
cd "$(dirname "$0")/.." || exit
RESIDENTS=1000 PROGRAM="${PROGRAM:-$PWD/tmp/main}" PORT="${PORT:-8090}" exec test/many_long_tips.mjs
