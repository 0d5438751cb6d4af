// A run of doublings, which is printed as one table.
import ./branch { Direction, Ending }
import ./space { Space }
import ./span { Span }

// A cycle of `period` steps gives way to one of twice as many at `setting`.
pub data Doubling { setting: F64, period: Int }

// Doublings that follow each other as the setting moves one way.
pub data Cascade { direction: Direction, doublings: List<Doubling> }

// Each doubling is in the range, and to a period of at most `max_period`. It's further along than
// the one before, and has twice its period.
pub spec fn Cascade.is_sound(self, range: Span, max_period: Int) -> Bool {
  every i, doubling in @doublings {
    range.holds(doubling.setting)
      and 2 <= 2 * doubling.period <= max_period
      and if i > 0 {
        earlier = @doublings[i - 1]
        doubling.period == 2 * earlier.period
          and @direction.leads(earlier.setting, doubling.setting)
      }
  }
}

// Returns the distance from the doubling before this one.
pub fn Cascade.gap(self, index: Int) -> F64? {
  before = try @doublings.get(index - 1)
  (@doublings[index].setting - before.setting).abs()
}

// Returns how many times shorter this gap is than the one before. For a formula with a smooth hump,
// that tends to Feigenbaum's constant, 4.6692.
pub fn Cascade.ratio(self, index: Int) -> F64? {
  gap = try @gap(index)
  if gap == 0.0 { return none }  // Both doublings were moved to an end of the range.
  (try @gap(index - 1)) / gap
}

// A doubling that's just outside the range is listed at its end.
pub fn Cascade.moved_into(self, range: Span) -> Cascade {
  claim result.doublings.size == @doublings.size
  claim every searched: Span {
    every max_period: Int {
      if @is_sound(searched, max_period) { result.is_sound(range, max_period) }
    }
  }

  doublings = @doublings.map(doubling => {
    Doubling { ..doubling, setting: doubling.setting.clamp(range.low, range.high) }
  })

  Cascade { direction: @direction, doublings }
}

pub fn Cascade.includes(self, ending: Ending) -> Bool {
  @find(Doubling { setting: ending.last.setting, period: ending.last.period }, ending.direction)
    is not none
}

fn Cascade.find(self, wanted: Doubling, direction: Direction) -> Int? {
  if @direction != direction { return none }
  @doublings.find_where(doubling => {
    doubling.period == wanted.period
      and Space.line.is_close(doubling.setting, wanted.setting, 1e-11)
  })
}

// A cycle that halves again can be followed on into a later cascade. A doubling that two of them
// reach belongs to the one whose doubling before it is nearer.
pub fn Cascade.own_part(self, all: [Cascade]) -> Cascade {
  claim result.direction == @direction
    and min(@doublings.size, 1) <= result.doublings.size <= @doublings.size
  claim every i, doubling in result.doublings { identical(doubling, @doublings[i]) }
  claim every range: Span {
    every max_period: Int {
      if @is_sound(range, max_period) { result.is_sound(range, max_period) }
    }
  }

  for i in 1..@doublings.size {
    if all.any(other => @gives_up(i, other)) {
      return Cascade { direction: @direction, doublings: copy @doublings[..i] }
    }
  }

  self
}

fn Cascade.gives_up(self, index: Int, other: Cascade) -> Bool {
  shared = other.find(@doublings[index], @direction) else return false

  // Once they've joined, their gaps only differ by rounding.
  if other.find(@doublings[index - 1], @direction) is not none { return false }
  other.gap(shared) is some(theirs) and @gap(index) is some(ours) and theirs < ours
}
