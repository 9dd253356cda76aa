import random

fn spans_of(pairs: [(Size, Size)]) -> List<Span> {
  pairs.map(((start, end)) => Span { start, end })
}

test "a span has its start, and not its end" {
  spans = spans_of([(2, 4), (4, 5), (7, 8)])
  expect List.filled_by(10, i => i).filter(offset => contain(spans, offset)) == [2, 3, 4, 7]
}

test "an overlap is cut wherever either side is" {
  left = spans_of([(0, 8), (8, 16), (32, 40)])
  right = spans_of([(4, 12), (14, 32), (40, 48)])
  expect overlap(left, right) == spans_of([(4, 8), (8, 12), (14, 16)])
  expect overlap(left, []) == []
}

fn any_spans(edit rng: random.Rng) -> List<Span> {
  var spans = List<Span>(), end = 0
  for _ in 0..rng.below(6) {
    start = end + rng.below(3)
    end = start + 1 + rng.below(6)
    spans.push(Span { start, end })
  }

  spans
}

test "an overlap has just the offsets that are on both sides, in either order" (seed: Int) {
  var rng = random.new(seed)
  left = any_spans(edit rng)
  right = any_spans(edit rng)
  both = overlap(left, right)
  expect both == overlap(right, left)
  for offset in 0..50 {
    expect contain(both, offset)
      == [left, right].all(side => side.any(span => span.start <= offset < span.end))
  }
}
