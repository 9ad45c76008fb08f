#!/bin/sh
# Tests the output and exit codes of the built program, $PROGRAM. It runs in an empty folder.
set -eu
. "$(dirname "$0")/helpers.sh"

cat > session <<'END'
session 1m
machine desk
machine booth --start 2s
link desk booth --delay 1ms
marker verse --on booth --at 12s
END

expect_exit 0 "$PROGRAM" session
expect_text out 'desk            1       576000    1  575951  576049     99'
"$PROGRAM" < session | diff - out

if [ -w /dev/full ]; then
  expect_exit 3 sh -c '"$PROGRAM" session > /dev/full'
  expect_text err 'the output is incomplete'
fi

echo 'link desk attic' >> session
expect_exit 1 "$PROGRAM" session
expect_text err "line 6: there's no machine attic"

expect_exit 2 "$PROGRAM" missing
expect_text err 'no such file or folder'

# Lost output matters more than a contradiction.
printf 'machine a\nmachine b\nmessage a 1 50 b 1 50\n' > first.log
echo 'message b 1 60 a 1 40' > second.log
expect_exit 4 "$PROGRAM" --log first.log - < second.log
expect_text out 'contradicted  contradicted'
expect_text err 'first.log line 3, standard input line 1'
if [ -w /dev/full ]; then
  expect_exit 3 sh -c '"$PROGRAM" --log first.log second.log > /dev/full'
fi

expect_exit 0 "$PROGRAM" --help
expect_text out usage
