// Tags as numbers, so that a million of them can be compared and hashed without following pointers.
import xxh

// A tag of up to 8 bytes is those bytes, with the last one lowest. No tag has a zero byte, so
// shorter tags have smaller numbers. A longer tag is kept in a LongTags. Its number starts with
// 0xff, which isn't in UTF-8, and then has its position in its shard, and that shard's number.
pub type Tag = u64

pub const no_tag: Tag = 0
pub const max_short_size = 8
const first_long: Tag = 0xff << 56

// Tags are spread over shards by a hash, so that each core can link some in its own cache.
pub const shard_count = 1 << shard_bits
const shard_bits = 7

pub fn is_long(tag: Tag) -> Bool { tag >= first_long }

pub fn short(text: [u8]) -> Tag {
  require text.size <= max_short_size

  var tag = no_tag
  for byte in text { tag = (tag << 8) | byte }
  tag
}

pub fn shard_of(tag: Tag) -> u8 {
  if is_long(tag) { u8.wrap(tag) } else { u8(mix(tag) >> (64 - shard_bits)) }
}

// Returns a hash of `bits` bits, which is independent of the tag's shard.
pub fn slot_of(tag: Tag, bits: SlotBits) -> Int { Int((mix(tag) <<% shard_bits) >> (64 - bits)) }

pub type SlotBits = Int where 1 <= it <= 56

// The factor is 2^64 over the golden ratio.
fn mix(tag: Tag) -> u64 { tag *% 0x9e37_79b9_7f4a_7c15 }

// The text of the tags that don't fit in a number. It has no shards until it has a tag.
pub data LongTags { shards: List<Set<Text>> = [] }

// Returns the number of a tag of any size.
pub fn LongTags.add(edit self, text: Str) -> Tag {
  if text.size <= max_short_size { return short(text) }

  @shards.grow_to(shard_count, Set())
  shard = shard_of_long(text)
  edit known = @shards[shard]
  if known.position(text) is some(position) { return long(shard, position) }
  known.add(text)
  long(shard, known.size - 1)
}

pub fn LongTags.find(self, text: Str) -> Tag? {
  if text.size <= max_short_size {
    return if text.has(0) { none } else { short(text) }
  }

  shard = shard_of_long(text)
  long(shard, try @shards.get(shard)?.position(text))
}

pub fn LongTags.add_text(self, edit out: Text, tag: Tag) {
  if is_long(tag) {
    out.add(@long_text(tag))
  } else {
    out.add(tag.be_bytes()[tag.leading_zeros() / 8..].utf8() else panic("a tag is made from text"))
  }
}

pub fn LongTags.long_text(self, tag: Tag) -> Str {
  @shards[shard_of(tag)].key_at(Int((tag - first_long) >> 8))
}

fn shard_of_long(text: Str) -> u8 { u8(xxh.xxh64(text) % shard_count) }

fn long(shard: u8, position: Int) -> Tag { first_long | (u64(position) << 8) | shard }
