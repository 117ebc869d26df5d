#!/bin/sh
# Sends lines through a real named pipe to a real consumer, from one writer after another.
set -eu

"$PROGRAM" --feed feed --spool spool \
  sh -c 'while read -r kind number rest; do echo "$kind $number $rest" >> out; echo "ack $number"; done' &
relay=$!
trap 'kill -9 $relay 2> /dev/null || true' EXIT
until [ -p feed ]; do sleep 0.05; done

printf 'one\ntw' > feed
until grep -qs torn out; do sleep 0.05; done
echo three > feed
until grep -qs three out; do sleep 0.05; done
kill -TERM $relay
wait $relay

printf 'record 1 one\ngap 2 2 torn\nrecord 3 three\n' | diff - out
