// The portions that a user's foods are labeled for.
import ./portion_rules { size_among }
import ./sizes { FoodSize, WrittenSize, size_of_unit }

pub data Portion { food: Text, name: Text, size: FoodSize }

// `list` is in the order of the file, and the maps have positions in it.
pub type Portions {
  pub readonly list: List<Portion> = [],
  by_name: Map<(Text, Text), Size> = Map(),
  by_food: Map<Text, List<Size>> = Map(),
}
  claim every key, at in @by_name {
    at < @list.size and @list[at].food == key.0 and @list[at].name == key.1
  }
  claim every at, portion in @list { @by_name.get((portion.food, portion.name)) == at }
  claim every food, positions in @by_food { are_positions_of(food, @list, positions) }
  claim every portion in @list { @by_food.has(portion.food) }

// Whether the food has a portion, and these are the positions of all of them, in order.
internal spec fn are_positions_of(food: [u8], portions: [Portion], positions: [Size]) -> Bool {
  positions.size > 0
    and every at in positions { at < portions.size and portions[at].food == food }
    and every at, portion in portions { portion.food != food or positions.has(at) }
    and every later in 0..positions.size {
      every earlier in 0..later { positions[earlier] < positions[later] }
    }
}

internal fn Portions.new() -> Portions {
  claim result.list.size == 0

  Portions {}
}

internal fn Portions.add(edit self, take portion: Portion) {
  proved require not @list.any(other => other.food == portion.food and other.name == portion.name)
  claim @list == old @list + [old portion]

  @by_name[(portion.food, portion.name)] = @list.size
  @by_food.get_or_insert(portion.food, []).push(@list.size)
  @list.push(portion)
}

// Returns where the food's portions are in `list`, in order, or none if it has no portion.
internal fn Portions.positions_of(self, food: Str) -> read List<Size>? {
  claim if result is some(positions) {
    are_positions_of(food, @list, positions)
  } else {
    every portion in @list { portion.food != food }
  }

  @by_food.get(food)
}

// Reads a size of this food, such as 100 g or 1 serving. Returns none if it isn't one.
pub fn Portions.read_size(self, food: Str, text: Str) -> FoodSize? {
  claim result?.value() == size_among(@list, food, text)

  @size_of(food, try WrittenSize.read(text))
}

// Returns none if the measure is neither a unit nor one of the food's portions.
internal fn Portions.size_of(self, food: Str, written: WrittenSize) -> FoodSize? {
  if size_of_unit(written.measure) is some(unit) { return unit.times(written.count) }
  at = try @by_name.get((food, written.measure))
  @list[at].size.times(written.count)
}
