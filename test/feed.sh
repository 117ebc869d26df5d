#!/bin/sh
# Sends lines through a real named pipe, from one writer after another.
set -eu

"$PROGRAM" --feed feed > out &
relay=$!
trap 'kill -9 $relay 2> /dev/null || true' EXIT
until [ -p feed ]; do sleep 0.05; done

printf 'one\ntw' > feed
until grep -q torn out; do sleep 0.05; done
echo three > feed
kill -TERM $relay
wait $relay

printf 'record 1 one\ngap 2 2 torn\nrecord 3 three\n' | diff - out
