// Turns memories of past floods into the gauge level at which each place goes under.
//
// The water at home is taken to rise and fall with the gauge, centimeter for centimeter. So a yard
// that was 40 cm under when the gauge peaked at 20.84 m has its ground at 20.44 m.
import json { Json }
import ./gauge { Flood }

pub type Place = field | path | yard | floor
pub Place is Json

// How high the water came on a grown person, and the depths in centimeters that this can mean.
pub table Mark | shallowest: Int | deepest: Int {
  dry          | 0               | 0
  ankle        | 1               | 25
  knee         | 25              | 65
  waist        | 65              | 110
  chest        | 110             | 150
  overhead     | 150             | 300
}

pub Mark is Json

// Whatever the depth was, up to 3 m, some answer stands for it.
claim every depth in 0..=300 {
  any mark: Mark { mark.shallowest <= depth <= mark.deepest }
}

pub data Memory is Json { flood: Flood, place: Place, mark: Mark }

// The lowest ground that would explain this memory.
pub fn Memory.lowest(self) -> Int { @flood.peak - @mark.deepest }

// The highest ground that would explain it. A place that stayed dry could be any height above.
pub fn Memory.highest(self) -> Int {
  if @mark == :dry { gauge.top } else { @flood.peak - @mark.shallowest }
}

// Whether ground at this level would have been flooded just as it's remembered.
spec fn explains(ground: Int, memory: Memory) -> Bool {
  depth = memory.flood.peak - ground
  if memory.mark == :dry {
    depth <= 0
  } else {
    memory.mark.shallowest <= depth <= memory.mark.deepest
  }
}

// Whether ground at this level would explain all that's remembered of a place.
spec fn allows(memories: [Memory], place: Place, ground: Int) -> Bool {
  is_explained = every memory in memories { memory.place != place or explains(ground, memory) }
  gauge.bottom <= ground <= gauge.top and is_explained
}

// Whether a place's ground has to be reckoned with at this level. Memories that contradict each
// other allow no level together, so then any level counts that one of them allows alone.
pub spec fn is_possible(memories: [Memory], place: Place, ground: Int) -> Bool {
  if any level: Int { allows(memories, place, level) } {
    allows(memories, place, ground)
  } else {
    is_explained = any memory in memories { memory.place == place and explains(ground, memory) }
    gauge.bottom <= ground <= gauge.top and is_explained
  }
}

pub type Basis = no_memory | agreed | disputed

// A place goes under when the gauge passes some level from `lowest` to `highest`.
pub data Ground { lowest: Int, highest: Int, basis: Basis }

// Memories that agree narrow the range. If no ground could explain them all, one of them is wrong
// and we can't tell which, so the range widens to take in every one.
pub fn ground_of(memories: [Memory], place: Place) -> Ground {
  claim gauge.bottom <= result.lowest <= result.highest <= gauge.top
  claim (result.basis == :no_memory) == memories.all(memory => memory.place != place)

  // The range is exactly what the memories allow, unless they allow nothing.
  claim every ground: Int {
    is_in_range = result.lowest <= ground <= result.highest
    allows(memories, place, ground) == (result.basis != :disputed and is_in_range)
  }

  // Some level is always possible, so a claim about all of them is never empty. This is the lowest.
  claim is_possible(memories, place, result.lowest)
  claim every ground: Int {
    ground >= result.lowest or not is_possible(memories, place, ground)
  }

  // In a dispute, no memory is overruled by a more hopeful one.
  claim if result.basis == :disputed {
    every memory in memories { memory.place != place or result.lowest <= memory.lowest() }
  }

  // A flood that has wet a place before is never expected to leave it dry.
  claim every memory in memories {
    memory.place != place or memory.mark == :dry or result.lowest < memory.flood.peak
  }

  own = memories.filter(memory => memory.place == place)
  if own.is_empty() {
    return Ground { lowest: gauge.bottom, highest: gauge.top, basis: :no_memory }
  }

  (least_low, greatest_low) = extremes(own.map(memory => memory.lowest()))
  (least_high, greatest_high) = extremes(own.map(memory => memory.highest()))
  if greatest_low <= least_high {
    Ground { lowest: greatest_low, highest: least_high, basis: :agreed }
  } else {
    Ground { lowest: least_low, highest: greatest_high, basis: :disputed }
  }
}

fn extremes(levels: [Int]) -> (Int, Int) {
  (levels.min() else panic("there are no levels"), levels.max() else panic("there are no levels"))
}
