// The passages that mustn't be touched, and where the cuts move them to.
import ./cuts { Cut }
import ./rules { saved_before }

// The samples from `start` up to, but not including, `end`.
pub data Span { start: Size, end: Size }

// The protected passages, in order of their starts. They may overlap.
pub type Protection { pub readonly passages: List<Span> }

pub spec fn Protection.covers(self, sample: Int) -> Bool {
  any passage in @passages { passage.start <= sample < passage.end }
}

pub spec fn Protection.is_clear(self, start: Int, end: Int) -> Bool {
  every sample in start..end { not @covers(sample) }
}

pub fn Protection.new(passages: [Span]) -> Protection {
  claim every passage in passages { result.passages.has(passage) }
  claim every passage in result.passages { passages.has(passage) }
  claim every passage in passages {
    every sample in passage.start..passage.end { result.covers(sample) }
  }

  Protection { passages: passages.sorted_by(passage => passage.start) }
}

// The cuts move some protected sample of the recording to `at` in the result.
pub spec fn Protection.covers_after(self, cuts: [Cut], at: Int) -> Bool {
  any sample: Int {
    @covers(sample) and sample - saved_before(cuts, sample) == at
  }
}

// Where the passages are in the result. No cut is inside one, so each moves as a whole.
pub fn Protection.after(self, cuts: [Cut]) -> Protection {
  proved require every cut in cuts { cut.samples > 0 and @is_clear(cut.first_sample, cut.end()) }
  claim every at: Int { result.covers(at) == @covers_after(cuts, at) }

  moved = Protection(@passages.map(passage => passage.after(cuts)))
  prove every sample: Int {
    if @covers(sample) { moved.covers(sample - saved_before(cuts, sample)) }
  } by {
    prove every passage in @passages {
      if passage.start <= sample < passage.end { moved.covers(sample - saved_before(cuts, sample)) }
    } by {
      moves_whole(self, cuts, passage, sample)
    }
  }

  prove every passage in @passages {
    every at in passage.after(cuts).start..passage.after(cuts).end { @covers_after(cuts, at) }
  } by {
    sample = at + saved_before(cuts, passage.start)
    moves_whole(self, cuts, passage, sample)
  }

  moved
}

// No cut ends inside a passage, so all of its samples have the same cuts before them.
proof fn moves_whole(protection: Protection, cuts: [Cut], passage: Span, sample: Int) {
  require protection.passages.has(passage)
  require every cut in cuts {
    cut.samples > 0 and protection.is_clear(cut.first_sample, cut.end())
  }

  claim if passage.start <= sample < passage.end {
    saved_before(cuts, sample) == saved_before(cuts, passage.start)
  }
}

fn Span.after(self, cuts: [Cut]) -> Span {
  claim result.start == @start - saved_before(cuts, @start)
  claim result.end == @end - saved_before(cuts, @start)

  saved = cuts.sum(cut => if cut.first_sample + cut.samples <= @start { cut.samples } else { 0 })
  Span { start: @start - saved, end: @end - saved }
}

pub fn Protection.touches(self, span: Span) -> Bool {
  claim result or @is_clear(span.start, span.end)
  claim if span.end == span.start + 1 { result == @covers(span.start) }

  @passages.any(passage => passage.start < span.end and span.start < passage.end)
}

pub fn Protection.unprotected_samples(self, span: Span) -> Size {
  var total = 0, at = span.start
  for passage in @passages {
    total += max(min(passage.start, span.end) - at, 0)
    at = max(at, passage.end)
  }

  total + max(span.end - at, 0)
}
