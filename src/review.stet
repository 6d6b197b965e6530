// Tests a challenge to a decision that the tax authority has to review first, but hasn't. Once it
// has, the challenge is linked to the review decision instead.
import time { Date }
import ./calendar { Calendar, meets }
import ./defects { Dated, Defect, Overdue }
import ./filing { Notice }
import ./rules { Review }

// Review was requested, the authority's time to answer ended before the filing, and any time to
// appeal against its silence hadn't.
pub spec fn is_open_by_silence(
  days: Calendar,
  review: Review,
  notice: Notice,
  debt: Str?,
  filed_on: Date,
) -> Bool {
  notice.review_request(debt) is some(requested)
    and notice.issued_on <= requested
    and review.silence is some(silence)
    and days.deadline(requested, silence.after) is some(answer_by)
    and answer_by < filed_on
    and if silence.appeal_within is some(period) {
      meets(days.deadline(answer_by, period), filed_on)
    }
}

// The only way past a missing review is that the authority stayed silent for too long.
pub fn check(
  days: Calendar,
  review: Review,
  id: Str,
  notice: Notice,
  debt: Str?,
  filed_on: Date,
) -> Defect? {
  claim (result is none) == is_open_by_silence(days, review, notice, debt, filed_on)
  claim if result is some(defect) { not defect.is_curable() }
  claim if result is some(:late(overdue)) { overdue.act is :appeal }

  requested = notice.review_request(debt) else return :review_not_requested(id)
  if requested < notice.issued_on {
    return :review_before_notice(Dated { notice: id, on: requested })
  }

  silence = review.silence else return :review_pending(id)
  answer_by = days.deadline(requested, silence.after) else return :review_pending(id)
  if meets(answer_by, filed_on) { return :review_pending(id) }

  due = try days.deadline(answer_by, try silence.appeal_within)
  if meets(due, filed_on) { return none }
  :late(Overdue { notice: id, act: :appeal, acted_on: filed_on, due })
}
