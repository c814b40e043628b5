// Why the rules don't depend on the order of a book's quotes.
part of rules

proof fn side_stays_sound(
  saved: Quotes,
  loaded: Quotes,
  month: YearMonth,
  side: Side,
  all: [Implied],
) {
  require saved == loaded and is_sound_side(saved, month, side, all)
  claim is_sound_side(loaded, month, side, all)

  prove every each in all { is_sound(loaded, month, side, each) } by {
    quote_stays_sound(saved, loaded, month, side, each)
  }
}

proof fn quote_stays_sound(
  saved: Quotes,
  loaded: Quotes,
  month: YearMonth,
  side: Side,
  each: Implied,
) {
  require saved == loaded and is_sound(saved, month, side, each)
  claim is_sound(loaded, month, side, each)

  prove every id: Int { saved.get(id) == loaded.get(id) }
  prove is_chain(loaded, each.legs, side)
  prove every other: YearMonth {
    each.legs.sum(id => lots_sold(loaded, id, other))
      == each.legs.sum(id => lots_sold(saved, id, other))
  }
}
