// Ways for the chef to start from something: an earlier banquet, an earlier recipe, or a sample.
import server/backend { Tx, User }
import ../share/demand { Line, Menu, Recipe }
import ./access
import ./banquets { Details }
import ./lists
import ./reuse
import ./sample
import ./state { Preparation, State }

// Returns the new banquet's id. Its counts start at 0, so that nobody cooks for the old numbers.
export mutation copy_banquet(
  user: User,
  edit db: State,
  edit tx: Tx,
  original_id: Text,
  details: Details,
) -> Text {
  access.permit(user, :prepare)
  menus = access.banquet(db, user, original_id).menus.map(menu => Menu { ..menu, guests: 0 })
  lines = lists.lines_of(db, original_id)
  add_with_recipes(edit db, edit tx, details, menus, lines)
}

// Returns the new banquet's id.
export mutation add_sample(user: User, edit db: State, edit tx: Tx) -> Text {
  access.permit(user, :prepare)
  add_with_recipes(edit db, edit tx, sample.details(tx.now), sample.menus, sample.lines())
}

// Only the lines' recipes are kept, under new ids.
fn add_with_recipes(
  edit db: State,
  edit tx: Tx,
  details: Details,
  menus: [Menu],
  lines: [Line],
) -> Text {
  banquet_id = banquets.insert(edit db, edit tx, details, menus)
  new_ids = Map.of(lines, line => (line.id, tx.new_id()))
  spec earlier = db.preparations
  for line in lines {
    // The proofs of the rules need to know that this only adds rows, and only to the new banquet.
    invariant every id: Text {
      identical(db.preparations.row(id), earlier.row(id))
        or (earlier.row(id) is none and db.preparations.row(id)?.banquet_id == banquet_id)
    }

    recipe = relinked(line.recipe, new_ids)
    db.preparations.insert(new_ids[line.id], Preparation { banquet_id, recipe, origin: :copied })
  }

  lists.check(db, banquet_id, menus)
  banquet_id
}

// It leaves out a link to a preparation that has gone.
fn relinked(recipe: Recipe, new_ids: Map<Text, Text>) -> Recipe {
  links = recipe.per_batch.filter_map((id, portions) => (Text(try new_ids.get(id)), portions))
  Recipe { ..recipe, per_batch: Map.of_pairs(links) }
}

export query known_recipes(user: User, db: State) -> List<Recipe> {
  access.permit(user, :prepare)
  reuse.offers(db)
}
