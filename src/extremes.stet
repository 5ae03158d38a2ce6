// The lowest or highest of the last few values, kept up to date without looking through them all.

data Candidate { number: Size, value: F64 }

pub type Lowest {
  span: Size,
  pushed: Size = 0,
  candidates: Deque<Candidate> = Deque(),  // The values that are lower than every later one.
}

pub fn Lowest.new(span: Size) -> Lowest {
  require span > 0

  Lowest { span }
}

// Adds a value, and returns the lowest of the last `span`.
pub fn Lowest.push(edit self, value: F64) -> F64 {
  while @candidates.last() is some(last) and last.value >= value { @candidates.pop_back() }
  @candidates.push_back(Candidate { number: @pushed, value })
  if @candidates[0].number + @span <= @pushed { @candidates.pop_front() }
  @pushed += 1
  @candidates[0].value
}

pub type Highest { negated: Lowest }

pub fn Highest.new(span: Size) -> Highest { Highest { negated: Lowest(span) } }
pub fn Highest.push(edit self, value: F64) -> F64 { -@negated.push(-value) }
