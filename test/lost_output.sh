#!/bin/sh
# Whatever the program was asked to print, it ends with 3 if that couldn't be written.
set -eu

if [ ! -c /dev/full ]; then
  echo 'there is no /dev/full' > "$SKIP_FILE"
  exit 0
fi

cp "$(dirname "$0")/../examples/village.csv" .
for arguments in 'map village.csv' 'statement village.csv --month 1 --price 1' --help 'map --help'; do
  code=0
  "$PROGRAM" $arguments > /dev/full 2> error.txt || code=$?
  echo "$arguments: $code"
  [ "$code" = 3 ]
  grep -q '^exit-costs: the output is incomplete' error.txt
done
