// The rules on which account opens which record.
part of state

// Who may give a sign-in, or remove one.
fn linking_rules(before: State, after: State, edit tx: saved_state.Tx) {
  State { sign_ins, contests, set_aside, .. } = after
  is_staff = roles.is_staff(tx.role)

  staff_link = sign_ins.all_changes(before.sign_ins, (id, _, _) => is_staff and id != tx.user_id)
  kept_links = tx.keeps_rule("only staff give or remove a sign-in, and never their own", staff_link)
  proved require kept_links

  fairly_linked = sign_ins.all_changes(before.sign_ins, (id, was, now) => {
    now is none or roles.is_manager(tx.role) or (was is none and is_just_invited(before, tx, id))
  })

  kept_linking = tx.keeps_rule("only a manager links an account that exists", fairly_linked)
  proved require kept_linking

  fairly_replaced = sign_ins.all_changes(before.sign_ins, (_, _, now) => {
    driver_id = now else return true
    roles.is_manager(tx.role) or not before.has_had_sign_in_in_use(tx.members, driver_id)
  })

  kept_replacing = tx.keeps_rule(
    "only a manager gives a sign-in to a record that has had one in use",
    fairly_replaced,
  )
  proved require kept_replacing

  // Whoever is given the sign-in reads these, so a clerk could give it to themselves.
  keeps_words_from_clerks = sign_ins.all_changes(before.sign_ins, (_, _, now) => {
    driver_id = now else return true
    roles.is_manager(tx.role)
      or (contests.count_under(driver_id) == 0 and set_aside.count_under(driver_id) == 0)
  })

  kept_words = tx.keeps_rule(
    "only a manager gives a sign-in to a record that has contests",
    keeps_words_from_clerks,
  )
  proved require kept_words

  fairly_unlinked = sign_ins.all_changes(before.sign_ins, (id, was, _) => {
    was is none or roles.is_manager(tx.role) or not is_in_use(tx, id)
  })

  kept_unlinking = tx.keeps_rule("only a manager removes a sign-in that's in use", fairly_unlinked)
  proved require kept_unlinking
}

// removed_sign_ins.stet says what's remembered of each removal, and why.
fn remembering_rules(before: State, after: State, edit tx: saved_state.Tx) {
  State { sign_ins, former_sign_ins, was_in_use, removals, .. } = after

  is_remembered = sign_ins.all_changes(before.sign_ins, (id, was, _) => {
    driver_id = was else return true
    former_sign_ins.has((id, driver_id))
      and removals.get(driver_id) == before.sign_in_number(driver_id) + 1
  })

  kept_remembered = tx.keeps_rule("a sign-in that's removed is remembered", is_remembered)
  proved require kept_remembered

  is_true_to_life = former_sign_ins.all_changes(before.former_sign_ins, (key, _, now) => {
    now is not none and before.sign_ins.get(key.0) == key.1
  })

  kept_former = tx.keeps_rule("a former sign-in is never made up or forgotten", is_true_to_life)
  proved require kept_former

  use_is_remembered = sign_ins.all_changes(before.sign_ins, (id, was, _) => {
    driver_id = was else return true
    not is_in_use(tx, id) or was_in_use.get((id, driver_id)) == true
  })
    and was_in_use.all_changes(before.was_in_use, (key, _, now) => {
      now == true
        or (now == false and not is_in_use(tx, key.0) and before.sign_ins.get(key.0) == key.1)
    })

  kept_use = tx.keeps_rule("a sign-in that was in use is remembered as that", use_is_remembered)
  proved require kept_use

  counts_removals = removals.all_changes(before.removals, (id, _, now) => {
    now == before.sign_in_number(id) + 1 and loses_sign_in(before, after, id)
  })

  tx.guard_rule("a sign-in keeps its number until it's removed", counts_removals)
}

// A rule only sees the accounts as the change leaves them. But each is given a name as it's added,
// so one that had none is new.
fn is_just_invited(before: State, tx: saved_state.Tx, account_id: Str) -> Bool {
  tx.members.get(account_id)?.invited == true and not before.names.has(account_id)
}

fn is_in_use(tx: saved_state.Tx, account_id: Str) -> Bool {
  tx.members.get(account_id)?.invited == false
}

fn loses_sign_in(before: State, after: State, driver_id: Str) -> Bool {
  before.account_of(driver_id) is some(account_id) and after.sign_ins.get(account_id) != driver_id
}
