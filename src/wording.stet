// Words each defect. A curable one is an instruction to the appellant, and any other a finding.
import ./defects { Defect }

pub fn describe(defect: Defect) -> Text {
  match defect {
    :no_notice_cited => "Identify the decision that you challenge."
    :unknown_notice(id) => "No notice {id} is on file. Correct the reference, or supply the notice."
    :missing_link(link) => "Notice {link.from} refers to {link.to}, which isn't on file."
    :circular_links(id) => "The notices that replace or restate {id} lead back to it."
    :replaced_by_earlier(link) =>
      "Notice {link.from} is said to be replaced by the earlier {link.to}."
    :split_decision(id) => "Several notices replace {id}, and it's unclear which is challenged."
    :issued_after_filing(dated) =>
      "Notice {dated.notice} was issued on {dated.on}, after the appeal was filed."
    :replaced_after_filing(link) =>
      "Notice {link.from} was replaced by {link.to} after the appeal was filed."
  }
}
