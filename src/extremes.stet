// The lowest or highest of the last few values, kept up to date without looking through them all.

data Candidate { number: Size, value: F64 }

pub type Lowest {
  span: Size,
  turns: Size = 0,
  candidates: Deque<Candidate> = Deque(),  // The values that are lower than every later one.
}

pub fn Lowest.new(span: Size) -> Lowest {
  require span > 0

  Lowest { span }
}

// Adds a value, and returns the lowest in the last `span` turns.
pub fn Lowest.push(edit self, value: F64) -> F64 {
  while @candidates.last() is some(last) and last.value >= value { @candidates.pop_back() }
  @candidates.push_back(Candidate { number: @turns, value })
  @skip()
  @candidates[0].value
}

// Takes a turn with no value, so the earlier ones still grow older.
pub fn Lowest.skip(edit self) {
  if @candidates.first() is some(oldest) and oldest.number + @span <= @turns {
    @candidates.pop_front()
  }

  @turns += 1
}

// The lowest in the last `span` turns, unless they were all skipped.
pub fn Lowest.value(self) -> F64? { @candidates.first()?.value }

pub type Highest { negated: Lowest }

pub fn Highest.new(span: Size) -> Highest { Highest { negated: Lowest(span) } }
pub fn Highest.push(edit self, value: F64) -> F64 { -@negated.push(-value) }
