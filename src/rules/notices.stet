// What guards the notices that a scientist can dismiss: of a booking, an offer or a message.
part of state

fn rules_for_notices(before: State, after: State, edit tx: saved_state.Tx) {
  only_own_news = after.day_news.all_changes(before.day_news, (key, _, news) => {
    news is not none or key.1 == tx.user_id or not after.sites.has(key.0)
  })

  only_own_offers = after.offers.all_changes(before.offers, (key, _, offer) => {
    offer is not none or key.1 == tx.user_id or not after.lists.has((key.0, key.1))
  })

  only_own_dismissals = after.dismissals.all_changes(before.dismissals, (key, _, count) => {
    if count is none { not after.sites.has(key.0) } else { key.1 == tx.user_id }
  })

  kept_news = tx.keeps_rule(
    "nobody dismisses someone else's notice",
    only_own_news and only_own_offers and only_own_dismissals,
  )
  proved require kept_news
}
