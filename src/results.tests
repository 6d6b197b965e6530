// Screens a test's filing, and reads the result. It's under the example's rules unless some are
// passed.
import ./filing { Challenge, Filing, Record }
import ./report
import ./rules { Rules }
import ./samples { example_rules }
import ./screening { Outcome, Recommendation, Screening, screen_challenge }

pub fn screened(appeal: Filing) -> Screening { screening.screen(example_rules(), appeal) }

pub fn advice(appeal: Filing) -> List<Recommendation> {
  screened(appeal).outcomes.map(outcome => outcome.recommendation)
}

pub fn printed(appeal: Filing) -> Text { report.full(appeal.record, screened(appeal)) }

pub fn draft(appeal: Filing) -> Text { report.defect_list(screened(appeal)) }

// The numbered lines of the draft.
pub fn items(result: Screening) -> List<Text> {
  report.defect_list(result).lines().filter_map(line => Text(try line.strip_prefix("  ")))
}

pub fn screen_whole(registry: Rules, record: Record, challenge: Challenge) -> Outcome {
  [only] = screen_challenge(registry, record, challenge) else panic("the challenge has one part")
  only
}
