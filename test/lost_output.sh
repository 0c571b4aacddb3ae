#!/bin/sh
# A check whose report couldn't be written neither passes nor fails, and exits with 3.
set -eu
examples=$(dirname "$0")/../examples

if [ ! -c /dev/full ]; then
  echo "needs /dev/full" > "$SKIP_FILE"
  exit 0
fi

for type in int long; do
  echo "saved record Save { level: $type }" > records
  code=0
  "$PROGRAM" check records "$examples/linux32.platform" "$examples/linux64.platform" \
    > /dev/full 2> errors || code=$?
  if [ "$code" != 3 ]; then
    echo "$type: expected exit code 3, but got $code"
    exit 1
  fi
  grep -q '^savecheck: the output is incomplete' errors
done
