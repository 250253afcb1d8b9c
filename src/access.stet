// Who may do what. Queries and mutations get their rows from these functions, and don't test the
// user themselves.
import calls
import server/backend { User }
import ./account
import ./roles { Role }
import ./state { Banquet, Batch, Preparation, State }

pub table Duty | refusal: Str {
  plan         | "Only a coordinator or a chef can change a banquet, its menus or its counts."
  prepare      | "Only a chef can change the preparations."
  cook         | "Only a cook or a chef can claim a batch."
  check        | "Only a chef can say that a batch is still good."
  hire         | "Only a chef can invite people or give them roles."
}

table may(role: Role, duty: Duty) -> Bool {
  :chef        | _     => true
  :coordinator | :plan => true
  :cook        | :cook => true
  _            | _     => false
}

// The page asks this too, so it offers only what the server would allow.
pub fn duties(user: User) -> List<Duty> {
  Duty.all.filter(duty => may(roles.with_rank(user.role), duty))
}

pub fn permit(user: User, duty: Duty) {
  spec role = roles.with_rank(user.role)
  claim succeeds == match duty {
    :plan => role is :coordinator | :chef
    :cook => role is :cook | :chef
    :prepare | :check | :hire => role is :chef
  }

  if not may(roles.with_rank(user.role), duty) { fail calls.forbidden(duty.refusal) }
}

// Everyone who is signed in sees every banquet. The key is its id.
pub fn banquets(db: State, _user: User) -> Map<Text, Banquet> { db.banquets.all().to_map() }

pub fn banquet(db: State, _user: User, id: Str) -> Banquet {
  db.banquets.get(id) else fail calls.not_found("There's no such banquet.")
}

pub const is_over = "This banquet is over, so its list can't be changed."

pub fn banquet_to_change(db: State, user: User, now: Moment, id: Str, duty: Duty) -> Banquet {
  permit(user, duty)
  found = banquet(db, user, id)
  match found.status(now) {
    :open => found
    :over => fail calls.invalid(is_over)
    :canceled => fail calls.invalid("This banquet has been canceled.")
  }
}

// Returns its banquet too.
pub fn preparation_to_change(
  db: State,
  user: User,
  now: Moment,
  id: Str,
  duty: Duty,
) -> (Preparation, Banquet) {
  preparation = db.preparations.get(id)
    else fail calls.not_found("The chef has taken that preparation off the list.")
  (preparation, banquet_to_change(db, user, now, preparation.banquet_id, duty))
}

// The user's own, by id.
pub fn unfinished_batches(db: State, user: User) -> Map<Text, Batch> {
  db.batches.all_with_key(it => it.unfinished_by_cook, user.id).to_map()
}

// A chef may step in, as for a cook who has gone home. A batch can be finished or given back even
// if its banquet is canceled or over.
pub fn may_change_batch(user: User, batch: Batch) -> Bool {
  batch.cook_id == user.id or roles.with_rank(user.role) is :chef
}

pub fn batch_to_change(db: State, user: User, id: Str) -> Batch {
  batch =
    db.batches.get(id) else fail calls.not_found("That batch has been given back or thrown out.")
  if may_change_batch(user, batch) { return batch }
  cook = account.name_of(db, batch.cook_id)
  fail calls.forbidden("That's {cook}'s batch. Only they or a chef can change it.")
}
