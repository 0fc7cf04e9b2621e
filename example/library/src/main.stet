// A user's program, which prints what the command would. test/library.sh gives it the library, the
// example's contract and a week of readings, and runs it and its tests.
import farm/turbine { Contract, Reading }

const contract_json: Str = embed "contract.json"
const readings_csv: Str = embed "readings.csv"
const events_csv: Str = embed "events.csv"

fn main() {
  contract = Contract.from_json(contract_json)
  readings = turbine.readings_from_csv(readings_csv, contract)
  print_outputs(contract, readings, turbine.assess(contract, readings))

  log = turbine.events_from_csv(events_csv)
  unmarked = turbine.readings_from_csv(readings_csv.replace("status", "note"), contract, log)
  print_outputs(contract, unmarked, turbine.assess(contract, unmarked, log))
}

fn print_outputs(contract: Contract, readings: [Reading], assessment: turbine.Assessment) {
  Console.print(turbine.summary_text(contract, assessment).trim_end())
  Console.print(turbine.summary_json(contract, assessment).trim_end())
  Console.print(turbine.audit_csv(contract, readings, assessment).trim_end())
}
