// Everything that can be wrong with a challenge, and who can put it right.
import json { Json }
import time { Date }

// A defect names what it concerns, so two are equal only if they are the same defect.
pub type Defect =
  | no_notice_cited
  | unknown_notice(Text)
  | missing_link(Link)
  | circular_links(Text)
  | replaced_by_earlier(Link)
  | split_decision(Text)
  | issued_after_filing(Dated)
  | replaced_after_filing(Link)

pub data Link { from: Text, to: Text }
pub data Dated { notice: Text, on: Date }

pub Defect is Json

// The appellant can cure a defect by sending something in. Any other needs a judge.
pub fn Defect.is_curable(self) -> Bool {
  match self {
    :no_notice_cited | :unknown_notice(_) => true
    :missing_link(_) | :circular_links(_) | :replaced_by_earlier(_) | :split_decision(_) => false
    :issued_after_filing(_) | :replaced_after_filing(_) => false
  }
}
