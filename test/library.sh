#!/bin/sh
# Adds the library to another project, as its users do, and calls it from there.
set -eu
root=$(cd "$(dirname "$0")/.." && pwd)

stet new user tool empty > /dev/null
cd user
stet add "$root" farm/turbine

cat > src/main.stet <<'END'
import farm/turbine { Contract }

const contract_json: Str = embed "contract.json"
const readings_csv: Str = embed "readings.csv"

fn main() {
  contract = Contract.from_json(contract_json)
  assessment = turbine.assess(contract, turbine.readings_from_csv(readings_csv))
  Console.print(assessment.verdict.name)
}
END

cp "$root/example/contract.json" src/
python3 "$root/example/simulate.py" 60 0.94 > src/readings.csv
stet run > got
echo missed | diff - got
