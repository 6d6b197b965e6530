#!/bin/sh
# Adds the library to a new project, and calls it as README.md shows. It runs in an empty folder.
set -eu

project=$(cd "$(dirname "$0")/.." && pwd)
stet new registry tool empty > /dev/null
cd registry
stet add "$project/src" tax/screening
cp "$project/example/rules.json" "$project/example/filing.json" src/

cat > src/main.stet <<'END'
import json
import tax/screening
import tax/screening/filing { Filing }
import tax/screening/report
import tax/screening/rules { Rules }

const rules_json: [u8] = embed "rules.json"
const filing_json: [u8] = embed "filing.json"

fn main() {
  registry = json.decode_strict<Rules>(rules_json)
  appeal = json.decode_strict<Filing>(filing_json)
  result = screening.screen(registry, appeal)
  Console.print(report.defect_list(result).trim_end())
}
END

stet run src/main.stet > out
sed -n '/^List of defects/,$p' "$project/example/report.txt" | diff - out

# Other projects may use these names too, so they have to stay in their modules.
cat > src/main.stet <<'END'
import json
import tax/screening { Outcome, Part, Recommendation, Screening }
import tax/screening/defects { Link }
import tax/screening/filing { Challenge, Filing }
import tax/screening/rules { Rules }
import tax/screening/undisputed { Undisputed }

const rules_json: [u8] = embed "rules.json"
const filing_json: [u8] = embed "filing.json"

proof fn lemmas(registry: Rules, appeal: Filing, outcome: Outcome, all: [Part]) {
  require screening.differ_only_in_fee(outcome, outcome), screening.share_no_debt(all)

  screening.others_never_matter(registry, appeal, 0, appeal, 0)
  screening.a_blank_cites_nothing(registry, appeal.record, Challenge { notice: "" })
}

fn main() {
  registry = json.decode_strict<Rules>(rules_json)
  appeal = json.decode_strict<Filing>(filing_json)
  result: Screening = screening.screen(registry, appeal)
  warnings: [Undisputed] = result.undisputed
  link = Link { from: "A-21", to: "R-21" }
  Console.print("{warnings.size} {result.outcomes[0].decision == link.to}")

  outcome = screening.screen_challenge(registry, appeal.record, appeal.challenges[2])[0]
  advice: Recommendation = screening.recommend(outcome.defects)
  Console.print("{advice.name} {outcome.has_conflicting_dates()} {outcome.is_amount_unknown()}")
  Console.print("{Part { debts: [], outcome }.numbered(2).under(3).label}")
}
END

stet run src/main.stet > out
printf '0 true\nrefer true false\n3.2\n' | diff - out
