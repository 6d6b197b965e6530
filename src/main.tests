// These tests run the real main on a simulated machine.
import json
import server/scenarios { CommandResult, run_command, start_command, write_file }
import ./filing { Challenge }
import ./samples { example_rules, penalty, record_of, sample_rules }

fn sample_filing() -> Text {
  json.encode(Filing {
    record: record_of([("P", penalty())]),
    challenges: [Challenge { notice: "P" }],
  })
}

fn with_tool(scene: fn()) {
  rules_json = json.encode(sample_rules())
  filing_json = sample_filing()
  scenarios.run(
    main,
    autostart: false,
    files: [("rules", rules_json), ("filing", filing_json)],
    scene,
  )
}

fn refused(message: Str) -> CommandResult {
  CommandResult { exit_code: 2, stderr: "admissibility: {message}\n" }
}

test "a filing comes from a file or from standard input" with scenarios {
  with_tool(() => {
    result = run_command("rules filing --print json")
    expect result.exit_code == 0
    expect json.decode<screening.Screening>(result.stdout).outcomes[0].recommendation == :register
    expect run_command("rules - --print json", input: sample_filing()) == result
  })
}

test "the report is the default, and the list can be printed alone" with scenarios {
  with_tool(() => {
    expect run_command("rules filing").stdout.lines().has("Challenge 1: register")
    expect run_command("rules filing --print defects")
      == CommandResult { stdout: "No defects were found in T.\n" }
  })
}

fn run_with_change(from: Str, to: Str) -> CommandResult {
  run_command("rules -", input: sample_filing().replace(from, to))
}

test "input that can't be read is refused, with the place and the reason" with scenarios {
  with_tool(() => {
    expect run_command("rules x") == refused(`"x": no such file or folder`)
    expect run_with_change("2026-02-10", "2026-02-30")
      == refused("in the filing, at record.notices.P.issued_on: must be a date, such as 2026-01-02")
    expect run_with_change("2026-03-12", "2026-03-08")
      == refused("in the filing, at record: screened_on is before filed_on")
    expect run_with_change("replaced_by", "replacedby") == refused(
      "in the filing, at record.notices.P.replacedby: line 1: replacedby isn't allowed here. "
        + "Did you mean replaced_by?"
    )
    expect run_with_change(
      `"notices":{`,
      `"notices":{"P":{"kind":"x","addressees":[],"charges":{},"issued_on":"2026-01-01"},`,
    ) == refused("in the filing, at record.notices.P: appears twice")
  })
}

// Gives notice P these fields in place of its empty `replaced_by` and `by_debt`.
fn run_with_fields(fields: Str) -> CommandResult {
  changed = sample_filing().replace(`"replaced_by":[],`, "").replace(`"by_debt":{}`, fields)
  run_command("rules -", input: changed)
}

test "by_debt is refused for a debt that isn't listed, or beside the notice's own history"
    with scenarios {
  with_tool(() => {
    place = "in the filing, at record.notices.P"
    expect run_with_fields(`"by_debt":{"tax23":{}}`)
      == refused("{place}: by_debt names a debt that the notice doesn't list")
    for own in [`"replaced_by":["R"]`, `"restates":"R"`, `"review_requested_on":"2026-03-01"`] {
      expect run_with_fields(own + `,"by_debt":{"penalty 23":{}}`) == refused(
        "{place}: a notice with by_debt can't have its own replaced_by, restates or "
          + "review_requested_on"
      )
      expect run_with_fields(own + `,"by_debt":{}`).exit_code == 0
    }

    expect run_with_fields(`"replaced_by":[],"by_debt":{"penalty 23":{}}`).exit_code == 0
  })
}

fn run_with_fees(by_track: Str) -> CommandResult {
  changed = json.encode(sample_rules()).replace(`"by_track":{}`, `"by_track":` + by_track)
  write_file("rules", changed)
  run_command("rules filing")
}

test "by_track is refused for a track that the rules don't have, or a negative amount"
    with scenarios {
  with_tool(() => {
    unknown = refused("in the rules: fee.by_track names a track that the rules don't have")
    expect run_with_fees(`{"express":100}`) == unknown
    expect run_with_fees(`{"small":0,"Standard":100}`) == unknown
    expect run_with_fees(`{"standard":-1}`)
      == refused("in the rules, at fee.by_track.standard: must be at least 0")
    expect run_with_fees(`{"small":0,"standard":200,"complex":0.01}`).exit_code == 0
    expect run_with_fees(`{}`).exit_code == 0
  })
}

test "a reader that goes away ends the tool with 141" with scenarios {
  with_tool(() => {
    process = start_command("rules filing")
    process.close_output()
    expect process.wait_for_exit(1m) == 141
  })
}

const example_filing: [u8] = embed "../example/filing.json"

test "the library screens the example as README.md shows" {
  registry = example_rules()
  appeal = json.decode_strict<Filing>(example_filing)
  result = screening.screen(registry, appeal)
  expect result.outcomes.map(outcome => outcome.recommendation)
    == [:register, :register, :refer, :correct]
  expect result.assignment.track == "standard"
  expect report.defect_list(result).starts_with("List of defects in TA-2026-014")
}

test "a damaged filing is either refused or reported in full" (position: u16, new_byte: u8) {
  var damaged = copy example_filing
  damaged[Int(position) % damaged.size] = new_byte
  appeal = json.decode_strict<Filing>(damaged) catch json.Error(_) { return }
  result = screening.screen(example_rules(), appeal)
  expect report.full(appeal.record, result).lines().count(line => line.starts_with("Challenge "))
    == appeal.challenges.size
}
