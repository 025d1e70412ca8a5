// Says what it means to be an ancestor, and finds out whether any animal is its own. The claims on
// pedigrees and scores are in these terms.
part proofs/loops

import ./flock { Id, nobody }

// `side` is 0 for the sire and 1 for the dam.
pub spec fn parent_of(parents: [[Id; 2]], child: Id, side: Int) -> Id {
  if child == nobody or child >= parents.size { return nobody }
  if side == 0 { parents[child][0] } else { parents[child][1] }
}

// Who is at the end of one of an animal's lines. That has a Line's bits, but may be of any length.
pub spec fn follow(parents: [[Id; 2]], animal: Id, line: Int) -> Id {
  decreases line

  if line < 1 { return nobody }
  if line == 1 {
    animal
  } else {
    parent_of(parents, follow(parents, animal, line / 2), line % 2)
  }
}

// Unlike an Int in an `any`, this can have more than 64 steps.
spec data AnyLine { bits: Int }

// Some animal is its own ancestor.
pub spec fn is_looped(parents: [[Id; 2]]) -> Bool {
  opaque

  any animal: Id {
    any line: AnyLine {
      animal != nobody and line.bits > 1 and follow(parents, animal, line.bits) == animal
    }
  }
}

// Takes away each animal that has no lambs left, which empties the flock unless there's a loop.
// This looks through all of the records, and not just six generations.
pub fn has_loop(parents: [[Id; 2]]) -> Bool {
  proved require parents.size > 0 and parents[nobody] == [nobody, nobody]
  claim result == is_looped(parents)

  var lambs = count_lambs(parents)
  var queue = List.filled(parents.size, nobody), queued = 0, done = 0

  // Each animal's position in the queue, or the flock's size until it has one.
  spec var turns = range_list(0, parents.size).map(_ => parents.size)
  for id, count in lambs {
    invariant is_queue(queue, queued, turns)

    invariant queued == lambs[..id].count(each => each == 0)

    spec turns = if count == 0 { turns.with_item_at(id, queued) } else { turns }
    queue[queued] = Id(id)
    queued += Int(count == 0)
  }

  prove every id in 0..parents.size { lambs[id] == lambs_left(parents, turns, 0, id) } by {
    all_lambs_are_left(parents, turns, id)
  }

  prove every id in 0..parents.size {
    if lambs[id] == 0 { comes_after_lambs(parents, turns, id) }
  } by {
    has_lambs_left(parents, turns, 0, id)
  }

  while done < queued {
    invariant 0 <= done <= queued, is_peeling(parents, lambs, queue, queued, turns)
    invariant every id in 0..parents.size { lambs[id] == lambs_left(parents, turns, done, id) }

    spec (lamb, earlier_turns, earlier_lambs) = (queue[done], turns, lambs)
    prove every id in 0..parents.size {
      lambs_left(parents, turns, done + 1, id) == lambs[id] - times_parent(parents, lamb, id)
    } by {
      one_lamb_fewer(parents, turns, lamb, id)
    }

    for side, parent in parents[queue[done]] {
      invariant done < queued, is_peeling(parents, lambs, queue, queued, turns)
      invariant every id in 0..parents.size {
        lambs[id]
          == earlier_lambs[id]
            - Int(side > 0 and parents[lamb][0] == id)
            - Int(side > 1 and parents[lamb][1] == id)
      }

      proof has_lambs_left(parents, earlier_turns, done + 1, parent)
      lambs[parent] -= 1
      spec turns = if lambs[parent] == 0 { turns.with_item_at(parent, queued) } else { turns }
      queue[queued] = parent
      queued += Int(lambs[parent] == 0)
    }

    prove every id in 0..parents.size { lambs[id] == lambs_left(parents, turns, done + 1, id) } by {
      same_lambs_left(parents, turns, earlier_turns, done + 1, id)
    }

    done += 1
  }

  proof what_is_left(parents, lambs, queue, queued, turns)

  // Nobody is its own parent, so it always stays.
  queued < parents.size - 1
}

inline fn count_lambs(parents: [[Id; 2]]) -> List<u32> {
  claim result.size == parents.size
  claim every id, count in result {
    count == range_list(0, parents.size).sum(lamb => times_parent(parents, lamb, id))
  }

  var lambs = List.filled(parents.size, u32(0))
  for pair in parents {
    for parent in pair { lambs[parent] += 1 }
  }

  lambs
}
