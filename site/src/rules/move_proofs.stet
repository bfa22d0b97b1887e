// Why a move that passes its own checks breaks none of the cockpit's other rules.
import ./cockpit { Cockpit }
import ./connections { Connection }
import ./controls { Control }
import ./moves { Move }
import ./parts { Parts }
import ./promises

// `after` has the same parts as `before`, but for the move.
spec fn is_outcome(before: Parts, after: Parts, wanted: Move) -> Bool {
  promises.is_unambiguous(before)
    and promises.has_ticked(before, wanted)
    and promises.are_moved(before, after, wanted)
    and after.boards == before.boards
    and after.next_id == before.next_id
}

pub proof fn keeps_ids_apart(before: Parts, after: Parts, wanted: Move) {
  require is_outcome(before, after, wanted)
  claim promises.has_own_ids(after)
}

pub proof fn keeps_names_apart(before: Parts, after: Parts, wanted: Move) {
  require is_outcome(before, after, wanted)
  claim promises.has_own_names(after) == promises.names_are_free(before, wanted)

  prove after.panels.map(it => it.name) == before.panels.map(it => it.name)
  prove every at in 0..before.panels.size {
    are_named_apart(after.panels[at].controls)
      == (before.panels[at].id != wanted.to
        or promises.share_no_name(before.panels[at].controls, wanted.ticked))
  } by {
    clashes_only_on_arrival(before, after, wanted, at)
  }

  prove promises.has_own_names(after)
    == every at in 0..before.panels.size { are_named_apart(after.panels[at].controls) }
}

// Two names can come to read alike only on the panel that's moved to.
proof fn clashes_only_on_arrival(before: Parts, after: Parts, wanted: Move, at: Size) {
  require is_outcome(before, after, wanted) and at < before.panels.size

  spec was = before.panels[at]
  claim are_named_apart(after.panels[at].controls)
    == (was.id != wanted.to or promises.share_no_name(was.controls, wanted.ticked))

  source = before.panel(wanted.from)?.controls else []
  moved = source.filter(it => promises.is_ticked(wanted, it.id))
  prove every control: Control { moved.has(control) == wanted.ticked.has(control) }
  prove are_named_apart(source) and are_named_apart(was.controls)
  prove promises.share_no_name(was.controls, moved)
    == promises.share_no_name(was.controls, wanted.ticked)
  filter_reads_differently(source, it => promises.is_ticked(wanted, it.id))
  filter_reads_differently(was.controls, it => not promises.is_ticked(wanted, it.id))
  join_reads_differently(was.controls, moved)
}

spec fn are_named_apart(all: [Control]) -> Bool {
  opaque

  promises.all_read_differently(all.map(it => it.name))
}

proof fn filter_reads_differently(all: [Control], is_kept: fn(Control) -> Bool) {
  claim if are_named_apart(all) { are_named_apart(all.filter(is_kept)) }
}

proof fn join_reads_differently(first: [Control], second: [Control]) {
  claim are_named_apart(first + second)
    == (are_named_apart(first)
      and are_named_apart(second)
      and promises.share_no_name(first, second))
}

proof fn is_still_found(before: Parts, after: Parts, wanted: Move, made: Connection) {
  require is_outcome(before, after, wanted) and promises.has_own_ids(after)
  require before.control(made.lead) is not none
  claim after.control(promises.carried(made, wanted).lead) == before.control(made.lead)
  claim if promises.is_ticked(wanted, made.lead.control) { made.lead.panel == wanted.from }
}

// A connection that stays joins the parts that it did.
proof fn still_means_the_same(before: Parts, after: Parts, wanted: Move, made: Connection) {
  require is_outcome(before, after, wanted) and promises.has_own_ids(after)
  require promises.has_right_pins(before, made)
    and not promises.is_ticked(wanted, made.lead.control)
  claim promises.means_the_same(before, after, made)

  is_still_found(before, after, wanted, made)
  prove after.panel(made.lead.panel)?.name == before.panel(made.lead.panel)?.name
}

proof fn still_get_along(
  cockpit: Cockpit,
  after: Parts,
  wanted: Move,
  a: Connection,
  b: Connection,
) {
  require is_outcome(cockpit.parts, after, wanted) and promises.has_own_ids(after)
  require promises.comes_away(cockpit.connections, wanted)
  require cockpit.connections.has(a) and cockpit.connections.has(b) and a != b
  claim promises.get_along(after, promises.carried(a, wanted), promises.carried(b, wanted))

  is_still_found(cockpit.parts, after, wanted, a)
  is_still_found(cockpit.parts, after, wanted, b)
  prove promises.get_along(cockpit.parts, a, b)
}

// The connections are sound once they're moved, in whatever order they're listed.
proof fn is_sound_in_any_order(cockpit: Cockpit, after: Parts, wanted: Move, order: [Connection]) {
  require is_outcome(cockpit.parts, after, wanted) and promises.has_own_ids(after)
  require promises.comes_away(cockpit.connections, wanted)
  require is_permutation(order, cockpit.connections)
  claim promises.is_sound(after, order.map(it => promises.carried(it, wanted)))

  prove every made in order {
    after.control(promises.carried(made, wanted).lead) == cockpit.parts.control(made.lead)
  } by {
    is_still_found(cockpit.parts, after, wanted, made)
  }

  prove cockpit.connections.all_distinct(it => it)
  prove order.all_distinct(it => it)
  prove every later in 0..order.size {
    every earlier in 0..later {
      promises.get_along(
        after,
        promises.carried(order[later], wanted),
        promises.carried(order[earlier], wanted),
      )
    }
  } by {
    still_get_along(cockpit, after, wanted, order[later], order[earlier])
  }

  prove every board in after.boards {
    order
        .map(it => promises.carried(it, wanted))
        .sum(made => promises.lamp_current(after, made, board.id))
      == cockpit.connections.sum(made => promises.lamp_current(cockpit.parts, made, board.id))
  } by {
    permutation_sum(
      order,
      cockpit.connections,
      made => promises.lamp_current(cockpit.parts, made, board.id),
    )
  }
}

pub proof fn stays_sound(cockpit: Cockpit, after: Parts, wanted: Move) {
  require is_outcome(cockpit.parts, after, wanted) and promises.has_own_ids(after)
  require promises.comes_away(cockpit.connections, wanted)

  spec fixed = cockpit.connections.filter(it => it.is_soldered)
  spec planned = cockpit.connections.filter(it => not it.is_soldered)
  spec rest = planned.map(it => promises.carried(it, wanted))
  claim promises.is_sound(after, fixed + rest) and promises.is_sound(after, fixed)
  claim every made in fixed { promises.means_the_same(cockpit.parts, after, made) }
  claim is_permutation(fixed + rest, cockpit.connections.map(it => promises.carried(it, wanted)))

  prove (fixed + planned).map(it => promises.carried(it, wanted)) == fixed + rest
  is_sound_in_any_order(cockpit, after, wanted, fixed + planned)
  promises.start_is_sound(after, fixed, rest)
  prove every made in fixed { promises.means_the_same(cockpit.parts, after, made) } by {
    still_means_the_same(cockpit.parts, after, wanted, made)
  }
}
