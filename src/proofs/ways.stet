// Proves when two debts have the same way. Only a notice with `by_debt` can part them.
import ../filing { Notice, Record }
import ../linking { Chain, all_debts, ends_replaced, has_by_debt, reaches_by_debt }

// The notice is replaced by the same ones, and restates the same one, for both debts.
pub spec fn treats_alike(notice: Notice, a: Str?, b: Str?) -> Bool {
  (every later in notice.replacements(a) { notice.replacements(b).has(later) })
    and (every later in notice.replacements(b) { notice.replacements(a).has(later) })
    and notice.original(a) == notice.original(b)
}

pub proof fn alike_shares_way(record: Record, cited_id: Str, a: Str?, b: Str?, chain: Chain) {
  require chain.runs_from(record, cited_id, a)
  require every id in chain.ids[..chain.ids.size - 1] {
    if record.notices.get(id) is some(notice) { treats_alike(notice, a, b) }
  }

  claim chain.runs_from(record, cited_id, b)
}

pub proof fn an_undivided_way_is_common(record: Record, cited_id: Str, debt: Str?, chain: Chain) {
  require chain.reaches_decision(record, cited_id, debt)
  require every id in chain.ids { not has_by_debt(record, id) }

  claim chain.reaches_decision(record, cited_id, all_debts)

  alike_shares_way(record, cited_id, debt, all_debts, chain)
}

pub proof fn an_undivided_way_serves_all(record: Record, cited_id: Str, debt: Str?, chain: Chain) {
  require chain.reaches_decision(record, cited_id, all_debts)
  require every id in chain.ids { not has_by_debt(record, id) }

  claim chain.reaches_decision(record, cited_id, debt)

  alike_shares_way(record, cited_id, all_debts, debt, chain)
}

pub proof fn an_unlisted_debt_goes_no_further(record: Record, cited_id: Str, debt: Str) {
  claim every chain: Chain {
    if chain.reaches_decision(record, cited_id, all_debts)
        and not record.notices[chain.end()].charges.has(debt) {
      chain.reaches_decision(record, cited_id, debt)
    }
  }
}

// If any debt leads to a decision, the way that they all share isn't broken.
pub proof fn the_common_way_is_linked(record: Record, cited_id: Str, debt: Str, chain: Chain) {
  require chain.reaches_decision(record, cited_id, debt)

  claim linking.link(record, cited_id, all_debts) is :decision(_)

  if not reaches_by_debt(record, cited_id) { undivided_same_way(record, cited_id, debt, all_debts) }
}

// Up to the first notice with `by_debt`, every debt has the same way, and `link` stops there.
proof fn undivided_chain(record: Record, cited_id: Str, debt: Str?, chain: Chain) {
  require not reaches_by_debt(record, cited_id), chain.reaches_decision(record, cited_id, debt)

  claim every id in chain.ids { not has_by_debt(record, id) }

  if chain.ids.find_where(id => has_by_debt(record, id)) is some(at) {
    start = Chain { ids: chain.ids[..at + 1] }
    alike_shares_way(record, cited_id, debt, all_debts, start)
    prove start.reaches_decision(record, cited_id, all_debts)
  }
}

pub proof fn undivided_same_way(record: Record, cited_id: Str, a: Str?, b: Str?) {
  require not reaches_by_debt(record, cited_id)

  claim every chain: Chain {
    if chain.reaches_decision(record, cited_id, a) { chain.reaches_decision(record, cited_id, b) }
  } by {
    undivided_chain(record, cited_id, a, chain)
    alike_shares_way(record, cited_id, a, b, chain)
  }
}

pub proof fn undivided_links_agree(record: Record, cited_id: Str, debt: Str) {
  require not reaches_by_debt(record, cited_id)

  claim if linking.link(record, cited_id, debt) is :decision(id) { not has_by_debt(record, id) }
  claim ends_replaced(record, cited_id, debt) == ends_replaced(record, cited_id, all_debts)

  undivided_same_way(record, cited_id, debt, all_debts)
  undivided_same_way(record, cited_id, all_debts, debt)
}
