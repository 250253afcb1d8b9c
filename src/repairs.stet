// Brings an earlier release's data up to date, before the server listens. Each repair runs at every
// start, since the kitchen may have gone back to such a release in between.
import server/members
import server/rules
import ./people
import ./reuse
import ./reuse_guesses
import ./state { database }

// An earlier release didn't record who sent an invitation, so it would outlast its sender.
pub fn withdraw_invitations_from_unknown() {
  for account in people.standings() {
    if not account.is_invited or database.state().inviters.has(account.id) { continue }
    database.change(rules.no_caller(), (db, tx) => {
      people.withdraw_invitation(members.allowed_by_app(), edit db, edit tx, account.id)
    })
  }
}

// An earlier release disabled people without listing them in `State.disabled`.
pub fn catch_up_on_disabled() {
  for account in people.standings() {
    if database.state().disabled.has(account.id) == account.is_disabled { continue }
    database.change(rules.no_caller(), (db, _) => {
      people.record_disabled(edit db, account.id, account.is_disabled)
    })
  }
}

// An earlier release kept a version only in its preparation, which may yet be taken off.
pub fn catch_up_on_written() {
  missing = reuse_guesses.missing_versions(database.state())
  for recipes in missing.chunks(10_000) {
    database.change(rules.no_caller(), (db, _) => {
      for recipe in recipes { reuse.remember(edit db, recipe) }
    })
  }
}
