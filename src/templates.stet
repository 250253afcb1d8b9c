// Ways for the chef to start from something: an earlier banquet, an earlier recipe, or a sample.
import server/backend { Tx, User }
import ../share/demand { Menu, Recipe }
import ./access
import ./banquets { Details }
import ./preparations
import ./sample
import ./spelling
import ./state { Origin, Preparation, State }

// Returns the new banquet's id. Its counts start at 0, so that nobody cooks for the old numbers.
export mutation copy_banquet(
  user: User,
  edit db: State,
  edit tx: Tx,
  original_id: Text,
  details: Details,
) -> Text {
  access.permit(user, :prepare)
  menus = access.banquet(db, user, original_id).menus.map(menu => Menu { ..menu, guests: 0 })
  recipes = preparations.lines_of(db, original_id).map(line => line.recipe)
  add_with_recipes(edit db, edit tx, details, menus, recipes)
}

// Returns the new banquet's id.
export mutation add_sample(user: User, edit db: State, edit tx: Tx) -> Text {
  access.permit(user, :prepare)
  add_with_recipes(edit db, edit tx, sample.details(tx.now), sample.menus, sample.recipes())
}

fn add_with_recipes(
  edit db: State,
  edit tx: Tx,
  details: Details,
  menus: [Menu],
  recipes: [Recipe],
) -> Text {
  banquet_id = banquets.insert(edit db, edit tx, details, menus)
  spec earlier = db.preparations
  for recipe in recipes {
    // The proofs of the rules need to know that this only adds rows, and only to the new banquet.
    invariant every id: Text {
      identical(db.preparations.row(id), earlier.row(id))
        or (earlier.row(id) is none and db.preparations.row(id)?.banquet_id == banquet_id)
    }

    db.preparations.insert(tx.new_id(), Preparation { banquet_id, recipe, origin: :copied })
  }

  banquet_id
}

// One recipe for each name.
export query known_recipes(user: User, db: State) -> List<Recipe> {
  access.permit(user, :prepare)
  var by_name = Map<Text, List<Preparation>>()
  for row in db.preparations.all() {
    preparation = row.value()
    by_name.get_or_insert(spelling.name_key(preparation.recipe.name), []).push(preparation)
  }

  by_name.map((_, alike) => alike[offered(alike)].recipe)
}

// Of preparations that share a name, in the order that they were listed, this gives the position of
// the one to offer. A chef may have written an `unknown` one, so no copy displaces that either.
fn offered(alike: [Preparation]) -> Size {
  require not alike.is_empty()

  var best = 0
  for at, preparation in alike {
    if displaces(preparation.origin, alike[best].origin) { best = at }
  }

  best
}

table displaces(later: Origin, earlier: Origin) -> Bool {
  :written(order) | :written(other) => order >= other
  _               | :written(_)     => false
  :copied         | :unknown        => false
  _               | _               => true
}
