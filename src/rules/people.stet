// The rules on who people are: each account's name, and the list of drivers.
part of state

fn name_rules(before: State, after: State, edit tx: saved_state.Tx) {
  State { names, .. } = after
  is_staff = roles.is_staff(tx.role)

  only_own_name = names.all_changes(before.names, (id, _, _) => is_staff or id == tx.user_id)
  tx.guard_rule("only staff set someone else's name", only_own_name)

  // Past ratings and decisions are shown under these names.
  fairly_renamed = names.all_changes(before.names, (id, was, now) => {
    was is none or now is none or (roles.is_manager(tx.role) and id != tx.user_id)
  })

  kept_renaming =
    tx.keeps_rule("only a manager renames an account, and never their own", fairly_renamed)
  proved require kept_renaming

  name_stays = names.all_changes(before.names, (id, _, name) => {
    name is not none or tx.members.get(id) is none
  })

  kept_names = tx.keeps_rule("a name only goes when its account does", name_stays)
  proved require kept_names
}

fn driver_rules(before: State, after: State, edit tx: saved_state.Tx) {
  State { drivers, .. } = after
  is_staff = roles.is_staff(tx.role)

  staff_list_drivers =
    drivers.all_changes(before.drivers, (_, _, driver) => is_staff and driver is not none)
  kept_drivers =
    tx.keeps_rule("only staff add or edit a driver, and none is removed", staff_list_drivers)
  proved require kept_drivers

  listed_once = drivers.all_changes(before.drivers, (_, _, now) => {
    driver = now else return true
    drivers.count_by(it => it.identity, driver.identity()) == 1
  })

  tx.guard_rule("no two drivers share a name and a haulier", listed_once)

  // The scale finds a record by these details, so new ones would leave its marks behind.
  others_edit = drivers.all_changes(before.drivers, (id, was, _) => {
    was is none or not was_ever_the_driver(before, tx, id)
  })

  kept_details = tx.keeps_rule("nobody edits their own record", others_edit)
  proved require kept_details
}
