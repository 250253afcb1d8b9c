import calls { Edit }
import tasks
import server/scenarios { anonymous, kill, start }
import ../share/recipe_form { RecipeForm }
import ./calendar
import ./kitchen { Kitchen, gala }
import ./main { play }
import ./people { invited }
import ./preparations
import ./menus

with scenarios

// Fifty guests need three batches of jus.
fn with_jus() -> Kitchen {
  k = gala()
  k.add_preparation("Jus", 20, [1, 0])
  k
}

test "batches can be claimed until none is needed, and again when the count goes up" {
  play(() => {
    k = with_jus()
    k.claim_three(k.bo, "Jus")
    expect k.cy.send(k.claiming("Jus")) fails e and e.message.starts_with("No more Jus is needed.")
    k.set_counts([60])
    expect k.cy.send(k.claiming("Jus")) fails _
    k.set_counts([61])
    k.cy.send(k.claiming("Jus"))
    expect k.cooks() == ["bo", "bo", "bo", "cy"]
  })
}

test "four cooks race for the last batch, and exactly one gets it" {
  play(() => {
    k = with_jus()
    for _ in 0..2 { k.bo.send(k.claiming("Jus")) }
    (cooks, claiming) = ([copy k.bo, copy k.cy, copy k.chef, invited("di").0], k.claiming("Jus"))
    simulate(only: [], () => {
      replies = tasks.map_index(cooks.size, i => cooks[i].post_call(claiming))
      expect replies.count(reply => reply.status() == 200) == 1
    })

    expect k.cooks().size == 3
  })
}

test "a claim that races with a lower count is either kept or refused" {
  play(() => {
    k = with_jus()
    (claiming, lowering) = (k.claiming("Jus"), Server.menus.set_counts(k.id, k.counts_edit([0])))
    replies = simulate(only: [], () => tasks.map_index(2, i => {
      if i == 0 { k.bo.post_call(claiming) } else { k.cora.post_call(lowering) }
    }))

    expect k.guests() == [0, 22]
    expect k.cooks().size == if replies[0].status() == 200 { 1 } else { 0 }
  })
}

test "of a claim and the chef's removing or resizing its preparation, just one wins" {
  play(() => {
    k = with_jus()
    (jus, claiming, removes) = (k.line("Jus"), k.claiming("Jus"), each(true, false))
    saved = RecipeForm(jus.recipe, k.board().menus)
    resizing =
      Server.preparations.update(jus.id, Edit.of(saved, RecipeForm { ..saved, batch_size: 40 }))
    removing = Server.preparations.remove(jus.id, Seen.of(jus.recipe))
    replies = simulate(only: [], () => tasks.map_index(2, i => {
      if i == 0 { return k.bo.post_call(claiming) }
      if removes { k.chef.post_call(removing) } else { k.chef.post_call(resizing) }
    }))

    expect replies.count(reply => reply.status() == 200) == 1
    expect replies.count(reply => 400 <= reply.status() < 500) == 1
    sizes = k.board().lines.map(line => Int(line.recipe.batch_size))
    if replies[0].status() == 200 {
      expect k.cooks() == ["bo"] and sizes == [20]
    } else {
      expect k.cooks().is_empty() and sizes == if removes { [] } else { [40] }
    }
  })
}

test "a batch that's marked made while the chef gives it back is either made or gone" {
  play(() => {
    k = with_jus()
    k.bo.send(k.claiming("Jus"))
    seen = k.stage(0)
    replies = simulate(only: [], () => tasks.map_index(2, i => {
      if i == 0 {
        return k.bo.post_call(Server.batches.set_made(seen.id, true))
      }

      k.chef.post_call(Server.batches.remove(Seen.of(seen)))
    }))

    expect replies.count(reply => reply.status() == 200) == 1
    expect k.board().batches.map(batch => batch.stage.is_made)
      == if replies[0].status() == 200 { [true] } else { [] }
  })
}

test "a lower count erases no claim, even when the menu is removed and the server restarts" {
  play(() => {
    k = with_jus()
    k.bo.send(k.claiming("Jus"))
    k.cy.send(k.claiming("Jus"))
    k.set_counts([0])
    k.remove_menu(k.cora, "Beef")
    kill()
    start([])
    expect k.cooks() == ["bo", "cy"]
    k.mark_made(k.bo, 0)
    expect k.stage(0).is_made and not k.stage(1).is_made
  })
}

test "a claim is saved once, even if the server crashes or its disk fails" {
  play(() => {
    k = with_jus()
    (same_call, claiming) = (k.bo.with_header("idempotency-key", "first"), k.claiming("Jus"))
    _ = simulate(() => same_call.post_call(claiming))
    same_call.send(claiming)
    expect k.cooks() == ["bo"]
  })
}

test "only its cook or a chef can change a batch, and only they can claim one" {
  play(() => {
    k = with_jus()
    expect k.cora.send(k.claiming("Jus")) fails e and e.kind is :forbidden
    expect anonymous().send(k.claiming("Jus")) fails e and e.kind is :signed_out
    k.bo.send(k.claiming("Jus"))
    for other in [copy k.cy, copy k.cora] {
      expect k.mark_made(other, 0) fails e
        and e.message == "That's bo's batch. Only they or a chef can change it."
      expect k.remove_batch(other, 0) fails e and e.kind is :forbidden
    }

    k.mark_made(k.chef, 0)
    expect k.cooks() == ["bo"]
    k.remove_batch(k.chef, 0)
    expect k.cooks().is_empty()
  })
}

test "a batch isn't given back from a screen that doesn't yet show it as made" {
  play(() => {
    k = with_jus()
    k.bo.send(k.claiming("Jus"))
    seen = k.stage(0)
    k.mark_made(k.bo, 0)
    expect k.chef.send(Server.batches.remove(Seen.of(seen))) fails e
      and e.code == "changed_elsewhere"
    expect k.stage(0).is_made
  })
}

test "a cook who hasn't seen the chef's change doesn't claim a batch of it" {
  play(() => {
    k = with_jus()
    claiming = k.claiming("Jus")
    k.edit_preparation("Jus", jus => { jus.batch_size = 40 })
    expect k.bo.send(claiming) fails e and e.message.starts_with("The chef has just changed Jus.")
  })
}

test "a preparation that has batches can be edited, but not resized or removed" {
  play(() => {
    k = with_jus()
    k.bo.send(k.claiming("Jus"))
    k.edit_preparation("Jus", jus => { jus.note = "Changed" })
    expect k.edit_preparation("Jus", jus => { jus.batch_size = 40 }) fails e
      and e.message.contains("their size can't change")
    expect k.remove_preparation("Jus") fails e and e.message.contains("has to stay on the list")

    k.remove_batch(k.bo, 0)
    k.edit_preparation("Jus", jus => { jus.batch_size = 40 })
  })
}

// ## Against a model

type Few = Int where 0 <= it <= 7
type Step = count(beef: Few, fish: Few) | claim_one(is_bo: Bool) | mark(Few, Bool) | remove(Few)
type Steps = List<Step> where it.size <= 25

// The spec's rule, by counting up. Beef gets two portions, fish gets one, and a batch makes five.
fn needed_by_hand(beef: Int, fish: Int, started: Int) -> Int {
  var needed = 0
  while (started + needed) * 5 < 2 * beef + fish { needed += 1 }
  needed
}

test "the server agrees with a whiteboard through any run of counts and claims" (steps: Steps) {
  set_time_limit(5m)
  play(() => {
    k = gala()
    k.add_preparation("Jus", 5, [2, 1])
    k.set_counts([3, 5])
    var guests = (3, 5), whiteboard = List<(Text, Bool)>()
    for step in steps {
      match step {
        :count(beef, fish) => {
          k.set_counts([beef, fish])
          guests = (beef, fish)
        }
        :claim_one(is_bo) => {
          is_refused = (if is_bo { k.bo } else { k.cy }).send(k.claiming("Jus")) fails _
          expect is_refused == (needed_by_hand(guests.0, guests.1, whiteboard.size) == 0)
          if not is_refused {
            whiteboard.push((if is_bo { "bo" } else { "cy" }, false))
          }
        }
        :mark(at, is_made) if at < whiteboard.size => {
          k.mark_made(k.chef, at, is_made: is_made)
          whiteboard[at].1 = is_made
        }
        :remove(at) if at < whiteboard.size => {
          k.remove_batch(k.chef, at)
          _ = whiteboard.remove(at)
        }
        else => continue
      }

      expect k.board().batches.map(batch => (batch.cook, batch.stage.is_made)) == whiteboard
      expect k.bo.send(Server.calendar.upcoming())[0].still_needed
        == needed_by_hand(guests.0, guests.1, whiteboard.size)
    }
  })
}
