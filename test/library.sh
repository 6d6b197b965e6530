#!/bin/sh
# Adds the library to a new project, and calls it as README.md shows. It runs in an empty folder.
set -eu

project=$(cd "$(dirname "$0")/.." && pwd)
stet new registry tool empty > /dev/null
cd registry
stet add "$project/src" tax/screening
cp "$project/example/rules.json" "$project/example/filing.json" src/

cat > src/main.stet <<'END'
import json
import tax/screening
import tax/screening/filing { Filing }
import tax/screening/report
import tax/screening/rules { Rules }

const rules_json: [u8] = embed "rules.json"
const filing_json: [u8] = embed "filing.json"

fn main() {
  registry = json.decode_strict<Rules>(rules_json)
  appeal = json.decode_strict<Filing>(filing_json)
  result = screening.screen(registry, appeal)
  Console.print(report.defect_list(result).trim_end())
}
END

stet run src/main.stet > out
sed -n '/^List of defects/,$p' "$project/example/report.txt" | diff - out
