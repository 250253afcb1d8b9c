// The order that a banquet's preparations go into each other.
import graph { Cycle, Graph }
import ./demand { Line }

// The lines' positions, with each base after all the preparations that use it. If there's no such
// order, it fails with a loop, in which each goes into the next and the last goes into the first.
pub fn users_first(lines: [Line]) -> List<u32> fails Cycle {
  claim if succeeds { is_in_order(result, lines) }

  var links = List<(Int, Int)>()
  for base_at, base in lines {
    invariant every i in 0..base_at {
      every j in 0..lines.size {
        if lines[i].goes_into(lines[j]) { links.has((i, j)) }
      }
    }

    if base.recipe.per_batch.is_empty() { continue }
    for user_at, user in lines {
      if base.goes_into(user) { links.push((base_at, user_at)) }
    }
  }

  linked = Graph.from_edges(lines.size, links) else panic("no banquet has a billion links")
  linked.reverse_toposort()
}

pub spec fn is_in_order(order: [u32], lines: [Line]) -> Bool {
  (every at in 0..lines.size {
    any i in 0..order.size { order[i] == at }
  })
    and every i in 0..order.size {
      order[i] < lines.size and every user in 0..lines.size {
        if lines[order[i]].goes_into(lines[user]) {
          any j in 0..i { order[j] == user }
        }
      }
    }
}

// If there's an order, then no chain of preparations ends where it began, however long it is.
pub proof fn order_rules_out_loops(lines: [Line], chain: [Size]) {
  require chain.size >= 2 and chain.all(at => at < lines.size)
  require every i in 1..chain.size { lines[chain[i - 1]].goes_into(lines[chain[i]]) }
  claim if users_first(lines) returns _ { chain[0] != chain[chain.size - 1] }

  if users_first(lines) returns order {
    if chain[0] == chain[chain.size - 1] {
      prove every i in 0..order.size {
        every k in 0..chain.size - 1 { order[i] != chain[k] }
      }
    }
  }
}
