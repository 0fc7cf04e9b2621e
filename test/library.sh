#!/bin/sh
# Adds the library to another project, as its users do, and calls it from there. That project's
# code and tests are in example/library.
set -eu
root=$(cd "$(dirname "$0")/.." && pwd)

stet new user tool empty > /dev/null
cd user
stet add "$root" farm/turbine

cp "$root"/example/library/src/* src/
cp "$root/example/contract.json" src/
python3 "$root/example/simulate.py" 7 0.94 > src/readings.csv
sed 1s/status/note/ src/readings.csv > unmarked.csv
stet test

# Whatever the command prints, a caller can have too.
for output in summary json audit; do
  "$PROGRAM" src/contract.json src/readings.csv --output "$output"
done > expected
for output in summary json audit; do
  "$PROGRAM" src/contract.json unmarked.csv --events src/events.csv --output "$output"
done >> expected
stet run > got
diff expected got
