#!/bin/sh
# A sample consumer, which logs altitudes to the file $1 and crashes on anything else.
set -e

while read -r kind number text; do
  # A probe goes through the same checks as a record.
  case $kind in record | probe)
    case $text in alt=*) ;; *) exit 1 ;; esac
  esac

  case $kind in
    record) printf '%s %s\n' "$number" "$text" >> "$1" ;;
    gap) printf 'lost %s %s\n' "$number" "$text" >> "$1" ;;
  esac

  echo "ack $number"
done
