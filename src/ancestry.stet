// Says what it means to be an ancestor. The claims on pedigrees and scores are in these terms.
import ./flock { Id, nobody }

// `side` is 0 for the sire and 1 for the dam.
pub spec fn parent_of(parents: [[Id; 2]], child: Id, side: Int) -> Id {
  if child == nobody or child >= parents.size { return nobody }
  if side == 0 { parents[child][0] } else { parents[child][1] }
}

// Who is at the end of one of an animal's lines. That has a Line's bits, but may be of any length.
pub spec fn follow(parents: [[Id; 2]], animal: Id, line: Int) -> Id {
  decreases line

  if line < 1 { return nobody }
  if line == 1 {
    animal
  } else {
    parent_of(parents, follow(parents, animal, line / 2), line % 2)
  }
}
