// The order that a banquet's preparations go into each other.
import graph { Cycle, Graph }
import ./demand { Line }

// The lines' positions, with each base after all the preparations that use it. If there's no such
// order, it fails with a loop, in which each goes into the next and the last goes into the first.
pub fn users_first(lines: [Line]) -> List<u32> fails Cycle {
  var links = List<(Int, Int)>()
  for base_at, base in lines {
    if base.recipe.per_batch.is_empty() { continue }
    for user_at, user in lines {
      if base.goes_into(user) { links.push((base_at, user_at)) }
    }
  }

  linked = Graph.from_edges(lines.size, links) else panic("no banquet has a billion links")
  linked.reverse_toposort()
}
