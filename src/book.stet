// Reads a flock book into a Flock.
import io
import parallel
import ./batches { Rows }
import ./flock { Flock }
import ./plain_flock { PlainFlock }
import ./records

// `wanted` has the tags of any animals to keep even if they aren't parents or up for mating.
pub fn load(path: Path, wanted: [Text]) -> Flock { parse(io.read_text(path), wanted) }

pub fn parse(text: Str, wanted: [Text]) -> Flock {
  all = records.parse(text)
  sorted = parallel.map(all.chunks(batches.max_rows).list(), chunk => {
    var rows = Rows {}
    for record in chunk { rows.add(record) }
    rows.take_batch()
  })

  if Flock.new(sorted, wanted) is some(flock) { return flock }
  _ = PlainFlock.new(all)
  panic("both ways of linking refuse the same records")
}
