import ./shapes { Shape }
import ./sliding { Track }

type SmallCount = Int where 3 <= it <= 30

fn norm(items: [F64]) -> F64 {
  mean = items.sum() / F64(items.size)
  items.sum(item => (item - mean).powi(2)).sqrt()
}

test "a size is in its range, which is at most a sixteenth as wide" (size: u16) {
  range = SizeRange.around(size)
  expect range.least <= size <= range.most <= range.least + range.least / 16
}

test "exact scores are those of sliding, and the tables hold for each overlap" (
  seed: u32,
  kinds: (Shape, Shape),
  sizes: (u8, u8),
  min_pairs: SmallCount,
) {
  track = Track(shapes.indexes(kinds.0, seed, min_pairs + sizes.0 / 4))
  beam = Pattern(track)
  indexes = shapes.indexes(kinds.1, Int(seed) + 1, min_pairs + sizes.1 / 2)
  reference = Reference(indexes, [SizeRange.around(beam.size())], min_pairs)
  scale = F64(reference.scale)
  expect reference.indexes() == indexes

  sliding.slide(beam.track, Track(indexes), min_pairs, score => {
    expect reference.score(beam, score.shift) == score

    overlap = indexes[max(score.shift, 0)..][..score.pairs]
    inverse_norm = F64(reference.inverse_norms_from(0, score.shift)[0])
    expect norm(overlap) == 0.0 or inverse_norm * scale * norm(overlap) >= 1.0
    mean = scale * overlap.sum().abs() / F64(score.pairs)
    expect mean <= reference.means.anywhere
    expect score.pairs == beam.size() or mean <= reference.means.at_ends
    errors = overlap.sum(index => (index * scale - (index * scale).round()).powi(2))
    expect errors.sqrt() <= reference.rounding[0]
  })
}

test "close products are a quad's sums of products" {
  track = Track([-1.0, 0.0, 2.0, -1.0])
  beam = Pattern(track)
  reference = Reference([5.0, 1.0, 4.0, 2.0, 8.0], [SizeRange.around(4)], 3)
  expect reference.close_products(beam, -1) == [-2.0, 1.0, -5.0, 12.0]
}
