// The parts of a module that were captured, as ranges of offsets from its base.

must not panic

pub data Span { start: Size, end: Size } where start < end

// They may touch, but not overlap.
pub spec fn are_ascending(spans: [Span]) -> Bool {
  every j in 0..spans.size {
    every i in 0..j { spans[i].end <= spans[j].start }
  }
}

pub spec fn cover(spans: [Span], offset: Int) -> Bool {
  any span in spans { span.start <= offset < span.end }
}

pub fn contain(spans: [Span], offset: Size) -> Bool {
  proved require are_ascending(spans)
  claim result == cover(spans, offset)

  spans.get(spans.partition_point(span => span.end <= offset)) is some(span)
    and span.start <= offset
}

// Returns the offsets that are in both, in one pass over each.
pub fn overlap(left: [Span], right: [Span]) -> List<Span> {
  proved require are_ascending(left) and are_ascending(right)
  claim are_ascending(result)
  claim every offset: Int {
    cover(result, offset) == (cover(left, offset) and cover(right, offset))
  }

  var both = List<Span>(), i = 0, j = 0
  while i < left.size and j < right.size {
    invariant are_ascending(both) and every span in both {
      i >= left.size or j >= right.size or span.end <= max(left[i].start, right[j].start)
    }

    start = max(left[i].start, right[j].start)
    end = min(left[i].end, right[j].end)
    if start < end { both.push(Span { start, end }) }
    if left[i].end == end { i += 1 } else { j += 1 }
  }

  both
}
