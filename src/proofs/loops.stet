// Why `has_loop` is right. An animal's turn to be taken away comes after all of its lambs' turns,
// so if each gets one, no line can come back to where it started. Otherwise each animal that's left
// has a lamb that's left, and going from lamb to lamb has to meet one twice.
part of ancestry

spec fn times_parent(parents: [[Id; 2]], lamb: Int, id: Int) -> Int {
  pair = parents.get(lamb) else return 0
  Int(pair[0] == id) + Int(pair[1] == id)
}

// Counts the lambs that haven't been taken away after `done` turns.
spec fn lambs_left(parents: [[Id; 2]], turns: [Int], done: Int, id: Int) -> Int {
  opaque

  range_list(0, parents.size).sum(lamb => times_left(parents, turns, done, id, lamb))
}

spec fn times_left(parents: [[Id; 2]], turns: [Int], done: Int, id: Int, lamb: Int) -> Int {
  if 0 <= lamb < turns.size and turns[lamb] >= done { times_parent(parents, lamb, id) } else { 0 }
}

spec fn is_queue(queue: [Id], queued: Int, turns: [Int]) -> Bool {
  0 <= queued <= queue.size
    and (every at in 0..queued { queue[at] < turns.size and turns[queue[at]] == at })
    and every id, turn in turns {
      turn == queue.size or (0 <= turn < queued and queue[turn] == id)
    }
}

spec fn comes_after_lambs(parents: [[Id; 2]], turns: [Int], id: Int) -> Bool {
  0 <= id < turns.size and every lamb, turn in turns {
    if times_parent(parents, lamb, id) > 0 { turn < turns[id] }
  }
}

spec fn is_peeling(
  parents: [[Id; 2]],
  lambs: [u32],
  queue: [Id],
  queued: Int,
  turns: [Int],
) -> Bool {
  lambs.size == parents.size
    and queue.size == parents.size
    and turns.size == parents.size
    and is_queue(queue, queued, turns)
    and queued == lambs.count(each => each == 0)
    and (every id, count in lambs { (turns[id] < queued) == (count == 0) })
    and every id, count in lambs {
      if count == 0 { comes_after_lambs(parents, turns, id) }
    }
}

proof fn all_lambs_are_left(parents: [[Id; 2]], turns: [Int], id: Int) {
  require turns.size == parents.size, every turn in turns { turn >= 0 }
  claim lambs_left(parents, turns, 0, id)
    == range_list(0, parents.size).sum(lamb => times_parent(parents, lamb, id))
}

proof fn has_lambs_left(parents: [[Id; 2]], turns: [Int], done: Int, id: Int) {
  require turns.size == parents.size
  claim lambs_left(parents, turns, done, id) >= 0
  claim (lambs_left(parents, turns, done, id) > 0)
    == any lamb in 0..parents.size { times_left(parents, turns, done, id, lamb) > 0 }
}

proof fn one_lamb_fewer(parents: [[Id; 2]], turns: [Int], lamb: Int, id: Int) {
  require turns.size == parents.size, 0 <= lamb < turns.size
  require every other, turn in turns { other == lamb or turn != turns[lamb] }
  claim lambs_left(parents, turns, turns[lamb] + 1, id)
    == lambs_left(parents, turns, turns[lamb], id) - times_parent(parents, lamb, id)

  sum_differs_at(
    range_list(0, parents.size),
    lamb,
    each => times_left(parents, turns, turns[lamb], id, each),
    each => times_left(parents, turns, turns[lamb] + 1, id, each),
  )
}

proof fn same_lambs_left(parents: [[Id; 2]], turns: [Int], others: [Int], done: Int, id: Int) {
  require turns.size == others.size,
    every lamb, turn in turns { (turn >= done) == (others[lamb] >= done) }
  claim lambs_left(parents, turns, done, id) == lambs_left(parents, others, done, id)
}

proof fn what_is_left(parents: [[Id; 2]], lambs: [u32], queue: [Id], queued: Int, turns: [Int]) {
  require 0 < parents.size <= 1 << 32, parents[nobody] == [nobody, nobody]
  require is_peeling(parents, lambs, queue, queued, turns)
  require every id, count in lambs { count == lambs_left(parents, turns, queued, id) }
  claim (queued < parents.size - 1) == is_looped(parents)

  prove times_parent(parents, nobody, nobody) > 0
  prove lambs[nobody] > 0

  if lambs[1..].find_where(count => count > 0) is some(at) {
    lambs_lead_to_a_loop(parents, lambs, [Id(at + 1)])
  } else {
    prove every animal: Id {
      every line: AnyLine {
        animal == nobody or line.bits <= 1 or follow(parents, animal, line.bits) != animal
      }
    } by {
      ancestors_come_later(parents, turns, animal, line.bits)
    }
  }
}

proof fn ancestors_come_later(parents: [[Id; 2]], turns: [Int], animal: Id, line: Int) {
  spec elder = follow(parents, animal, line)

  require turns.size == parents.size,
    every id in 1..parents.size { comes_after_lambs(parents, turns, id) }
  decreases line

  claim if line > 1 and elder != nobody {
    animal < turns.size and (elder >= turns.size or turns[animal] < turns[elder])
  }

  if line > 1 and elder != nobody { ancestors_come_later(parents, turns, animal, line / 2) }
}

spec fn has_lamb_with_lambs(parents: [[Id; 2]], lambs: [u32], id: Int) -> Bool {
  any lamb, count in lambs { count > 0 and times_parent(parents, lamb, id) > 0 }
}

// Each animal is a lamb of the one before it.
spec fn is_descent(parents: [[Id; 2]], path: [Id]) -> Bool {
  (every id in path { nobody < id < parents.size })
    and every at in 1..path.size { times_parent(parents, path[at], path[at - 1]) > 0 }
}

proof fn lambs_lead_to_a_loop(parents: [[Id; 2]], lambs: [u32], path: [Id]) {
  require 0 < parents.size <= 1 << 32,
    parents[nobody] == [nobody, nobody],
    lambs.size == parents.size
  require every id, count in lambs {
    if count > 0 { has_lamb_with_lambs(parents, lambs, id) }
  }

  require path.size > 0,
    is_descent(parents, path),
    path.all_distinct(id => Int(id)),
    lambs[path[path.size - 1]] > 0
  decreases parents.size - path.size
  claim is_looped(parents)

  pigeonhole_in_range(path, id => Int(id), 1, parents.size)
  last = path[path.size - 1]
  prove every lamb, count in lambs {
    if count > 0 and times_parent(parents, lamb, last) > 0 { is_looped(parents) }
  } by {
    longer = path + [Id(lamb)]
    prove is_descent(parents, longer)
    if path.find(Id(lamb)) is some(at) {
      shows_a_loop(parents, Id(lamb), line_back(parents, longer, at))
    } else {
      lambs_lead_to_a_loop(parents, lambs, longer)
    }
  }
}

// The line from a path's last animal back to an earlier one.
spec fn line_back(parents: [[Id; 2]], path: [Id], to: Int) -> Int {
  require 0 <= to < path.size, is_descent(parents, path)
  decreases path.size - to
  claim result >= path.size - to and follow(parents, path[path.size - 1], result) == path[to]

  if to == path.size - 1 { return 1 }
  2 * line_back(parents, path, to + 1) + Int(parents[path[to + 1]][0] != path[to])
}

pub proof fn shows_a_loop(parents: [[Id; 2]], animal: Id, line: Int) {
  claim if animal != nobody and line > 1 and follow(parents, animal, line) == animal {
    is_looped(parents)
  }
}
