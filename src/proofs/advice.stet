// Why the advice holds beyond the last day that horizon.stet looked at.
part of advice

// Where the outlook stops makes no difference. However much further the item is followed, with all
// its deliveries and whatever is sold then, the same orders fit, up to the one that's wanted.
pub proof fn later_days_change_nothing(advice: Advice, item: Item, today: Date, longer: Outlook) {
  require is_advice_for(advice, item, today)
  require advice.outlook.far_dates.is_empty() and longer.far_dates.is_empty()
  require describes(longer, item, today) and extends(longer, advice.outlook)

  claim fits(longer, item.terms, advice.choice.quantity)
  claim every ordered: Units {
    if fits(longer, item.terms, ordered) { fits(advice.outlook, item.terms, ordered) }
  }

  claim every ordered: Units {
    if ordered <= min(advice.choice.wanted, advice.choice.room) {
      fits(longer, item.terms, ordered)
    }
  }

  prove every ordered: Units {
    if ordered <= min(advice.choice.wanted, advice.choice.room) {
      fits(longer, item.terms, ordered)
    }
  } by {
    fits_for_good(longer, advice.outlook, item.terms, ordered)
  }
}
