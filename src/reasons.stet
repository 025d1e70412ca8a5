// Finds the shared ancestors that add most to a pair's score.
import ./ram_index { Number }

// A ram's line names this many shared ancestors, and counts the rest.
pub const named_ancestors = 3

// The part of a pair's score that comes through one ancestor. The score is in the high half, and
// the ancestor's number is flipped, so the greater share has the higher score or the earlier tag.
pub type Share = distinct u64

const no_share = Share(0)

pub fn Share.score(self) -> u32 { u32(u64(self) >> 32) }

pub fn Share.ancestor(self) -> Number { ~u32.wrap(self) }

// `count` is the number of shared ancestors, `latest` is the share that's being added up, and
// `earlier` has the largest of the others.
pub type Reason {
  earlier: [Share; named_ancestors] = [no_share; named_ancestors],
  pub readonly count: Int = 0,
  latest: Share = no_share,
}

pub fn Reason.new() -> Reason { Reason {} }

// One ancestor's joins have to be added together.
pub inline fn Reason.add(edit self, ancestor: Number, added: u32) {
  if @latest.ancestor() != ancestor {
    @earlier = @largest()
    @latest = Share(u64(~ancestor))
    @count += 1
  }

  @latest += Share(u64(added) << 32)
}

// Returns the largest first. Any beyond `count` are blank.
pub inline fn Reason.largest(self) -> [Share; named_ancestors] {
  var ranked = @earlier, smaller = @latest
  for edit share in ranked {
    (share, smaller) = (max(share, smaller), min(share, smaller))
  }

  ranked
}
