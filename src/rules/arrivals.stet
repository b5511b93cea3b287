// The rules on booking a driver in, and closing an arrival unrated.
part of state

fn arrival_rules(before: State, after: State, edit tx: saved_state.Tx) {
  State { arrivals, closings, .. } = after

  fairly_booked = arrivals.all_changes(before.arrivals, (key, was, now) => {
    was is not none or is_fair_booking(before, tx, key, opened(key, now))
  })

  kept_booking = tx.keeps_rule(
    "staff book a driver in for their next visit, and do as its points call for",
    fairly_booked,
  )
  proved require kept_booking

  stays_as_booked = arrivals.all_changes(before.arrivals, (key, was, _) => {
    was is none or is_fair_closing(before, after, tx, key)
  })

  kept_arrivals = tx.keeps_rule(
    "an arrival is never rewritten, and only goes when staff close it unrated",
    stays_as_booked,
  )
  proved require kept_arrivals

  only_closed_once = closings.all_changes(before.closings, (key, was, _) => {
    arrival_key = (copy key.0, key.1)
    was is none
      and key == before.closing_key(arrival_key)
      and is_fair_closing(before, after, tx, arrival_key)
  })

  kept_closings =
    tx.keeps_rule("what's closed was an arrival, and stays as it was", only_closed_once)
  proved require kept_closings
}

// That the points are the driver's own is claimed of `arrivals.book_in`.
fn is_fair_booking(before: State, tx: saved_state.Tx, key: VisitKey, added: Arrival?) -> Bool {
  arrival = added else return false
  is_next_visit(before, key)
    and may_serve(before, tx, key.0)
    and arrival.clerk_id == tx.user_id
    and arrival.at == tx.now
    and arrival.precaution.handling() == before.policy.handling(arrival.points)
}

// Whether this arrival hasn't been rated, and is being moved whole to `closings`.
fn is_fair_closing(before: State, after: State, tx: saved_state.Tx, key: VisitKey) -> Bool {
  closing = opened(key, after.closings.get(before.closing_key(key))) else return false
  opened(key, before.arrivals.get(key)) == closing.arrival
    and not before.closings.has(before.closing_key(key))
    and not after.arrivals.has(key)
    and is_next_visit(before, key)
    and is_next_visit(after, key)
    and may_serve(before, tx, key.0)
    and closing.clerk_id == tx.user_id
    and closing.at == tx.now
}
