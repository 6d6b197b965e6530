// Proves that the debts which `split` puts in one part belong together.

part of parts

import ./ways { alike_shares_way, treats_alike, undivided_links_agree, undivided_same_way }
import ../debts { is_stray }
import ../filing { Challenge, Record }
import ../linking { Chain, all_debts, ends_replaced, reaches_by_debt }

proof fn undivided_debts_belong_together(
  record: Record,
  challenge: Challenge,
  cited_id: Str,
  debts: [Text],
) {
  require not reaches_by_debt(record, cited_id)

  claim belong_together(record, challenge, cited_id, debts)

  prove every debt in debts {
    every chain: Chain {
      chain.reaches_decision(record, cited_id, debt)
        == chain.reaches_decision(record, cited_id, lead(debts))
    }
  } by {
    undivided_same_way(record, cited_id, debt, lead(debts))
    undivided_same_way(record, cited_id, lead(debts), debt)
  }

  prove every debt in debts {
    not is_stray(record, challenge, cited_id, debt)
      and ends_replaced(record, cited_id, debt) == ends_replaced(record, cited_id, all_debts)
  } by {
    undivided_links_agree(record, cited_id, debt)
  }
}

proof fn one_course(
  record: Record,
  challenge: Challenge,
  cited_id: Str,
  debts: [Text],
  course: Course,
) {
  require every debt in debts {
    course_of(record, challenge, cited_id, debt) returns _
      and course_of(record, challenge, cited_id, debt) == course
  }

  claim belong_together(record, challenge, cited_id, debts)

  prove every debt in debts {
    every chain: Chain {
      chain.reaches_decision(record, cited_id, debt)
        == chain.reaches_decision(record, cited_id, debts[0])
    }
  } by {
    same_entries_same_way(record, cited_id, debt, debts[0])
    same_entries_same_way(record, cited_id, debts[0], debt)
  }

  prove every debt in debts {
    ends_replaced(record, cited_id, debt) == ends_replaced(record, cited_id, debts[0])
  } by {
    same_entries_same_end(record, cited_id, debt, debts[0])
  }
}

proof fn same_entries_same_way(record: Record, cited_id: Str, a: Str, b: Str) {
  require entries_on_way(record, cited_id, a) == entries_on_way(record, cited_id, b)

  claim every chain: Chain {
    if chain.reaches_decision(record, cited_id, a) { chain.reaches_decision(record, cited_id, b) }
  } by {
    prove every id in chain.ids {
      if record.notices.get(id) is some(notice) { treats_alike(notice, a, b) }
    } by {
      if record.notices.get(id) is some(notice) and notice.by_debt.size > 0 {
        if entries_on_way(record, cited_id, a).first_where(entry => entry.0 == id) is some(entry) {
          prove says(entry.1, notice, a)
          prove says(entry.1, notice, b)
        }
      }
    }

    alike_shares_way(record, cited_id, a, b, chain)
  }
}

proof fn same_entries_same_end(record: Record, cited_id: Str, a: Str, b: Str) {
  require entries_on_way(record, cited_id, a) == entries_on_way(record, cited_id, b)

  claim if ends_replaced(record, cited_id, a) { ends_replaced(record, cited_id, b) }

  same_entries_same_way(record, cited_id, a, b)
  if linking.link(record, cited_id, a) is :decision(id) {
    if entries_on_way(record, cited_id, a).first_where(entry => entry.0 == id) is some(entry) {
      prove says(entry.1, record.notices[id], a)
      prove says(entry.1, record.notices[id], b)
      if record.notices[id].replacements(a).first() is some(later) {
        prove record.notices[id].replacements(b).has(later)
      }
    }
  }
}
