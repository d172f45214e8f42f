#!/bin/sh
# Tries the built program, $PROGRAM, in an empty folder.
set -eu
. "$(dirname "$0")/helpers.sh"

printf 'at 0s login shell\nprogram shell\nwork 1s\nend\n' > login.forks
"$PROGRAM" login.forks > out
expect_text 'login of shell got an ordinary slot'

"$PROGRAM" --help > out
expect_text usage
