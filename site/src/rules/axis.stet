// The rows of a table, or its columns, and which of them add up to which.

// What one row or column counts.
pub type Slot = category(Text) | subtotal(group: Text) | total

pub fn Slot.heading(self) -> Text {
  match self {
    :category(name) => name
    :subtotal(group) => "{group} total"
    :total => "Total"
  }
}

// The name of its category or its group.
fn Slot.name(self) -> Text? {
  match self {
    :category(name) | :subtotal(name) => name
    :total => none
  }
}

// The group of each category that's in one.
pub type Groups = Map<Text, Text>

// A group's categories add up to its subtotal. The subtotals and the ungrouped categories add up to
// the total.
pub spec fn adds_to(groups: Groups, part: Slot, end: Slot) -> Bool {
  match (part, end) {
    (:category(name), :subtotal(group)) => groups.get(name) == group
    (:category(name), :total) => not groups.has(name)
    (:subtotal(_), :total) => true
    else => false
  }
}

// A *sum* is known by its *end*, the position of the subtotal or the total that its parts add up
// to. The last three fields only save searching for what the first two say.
pub type Axis {
  pub readonly slots: List<Slot>,
  pub readonly groups: Groups,
  pub readonly has_total: Bool,
  positions: Map<Slot, Int>,
  pub readonly ends: List<Int?>,
  pub readonly parts: List<List<Int>>,
}
  claim any name: Text { @slots.has(:category(name)) }
  claim @has_total == @slots.has(:total)
  claim has_its_subtotals(@slots, @groups)
  claim are_positions(@positions, @slots)
  claim are_ends(@ends, @slots, @groups)
  claim are_parts(@parts, @ends)

// A group has a subtotal just if it has a category here.
pub spec fn has_its_subtotals(slots: [Slot], groups: Groups) -> Bool {
  every group: Text {
    slots.has(:subtotal(group))
      == any name: Text { slots.has(:category(name)) and groups.get(name) == group }
  }
}

// So no slot comes twice.
pub spec fn are_positions(positions: Map<Slot, Int>, slots: [Slot]) -> Bool {
  (every at, slot in slots { positions.get(slot) == at })
    and every slot, at in positions { 0 <= at < slots.size and slots[at] == slot }
}

pub spec fn are_ends(ends: [Int?], slots: [Slot], groups: Groups) -> Bool {
  ends.size == slots.size and every at, part in slots {
    (if ends[at] is some(end) { 0 <= end < slots.size })
      and every end, whole in slots { (ends[at] == end) == adds_to(groups, part, whole) }
  }
}

pub spec fn are_parts(parts: [List<Int>], ends: [Int?]) -> Bool {
  parts.size == ends.size and every end, listed in parts {
    are_distinct(listed)
      and every at: Int { listed.has(at) == (0 <= at < ends.size and ends[at] == end) }
  }
}

pub spec fn are_distinct<T: Equal>(items: [T]) -> Bool {
  every j in 0..items.size {
    every i in 0..j { items[i] != items[j] }
  }
}

pub fn Axis.new(names: [Text], groups: Groups, has_total: Bool) -> Axis {
  require names.size >= 1
  claim every name: Text { result.has(name) == names.has(name) }
  claim identical(result.groups, groups) and result.has_total == has_total
  claim never panics

  slots = arrange(names, groups, has_total)
  positions = positions_of(slots)
  ends = ends_of(slots, groups, positions)
  Axis { parts: parts_of(ends), slots, groups, has_total, positions, ends }
}

// A group's categories come together where its first one stood, and its subtotal follows them.
fn arrange(names: [Text], groups: Groups, has_total: Bool) -> List<Slot> {
  claim every name: Text { result.has(:category(name)) == names.has(name) }
  claim result.has(:total) == has_total
  claim has_its_subtotals(result, groups) and are_distinct(result)

  blocks = names.group_by(name => last_of_block(name, groups))
  var slots = Set<Slot>()
  for last, block in blocks {
    invariant every slot in slots {
      any name in names {
        slot == :category(name) or slot == last_of_block(name, groups)
      }
    }

    invariant every name in names {
      _rest.has(last_of_block(name, groups))
        or (slots.has(:category(name)) and slots.has(last_of_block(name, groups)))
    }

    slots.extend(block.map(name => Slot.category(name)))
    _ = slots.add(last)
  }

  if has_total { _ = slots.add(:total) }
  slots.into_list()
}

fn positions_of(slots: [Slot]) -> Map<Slot, Int> {
  proved require are_distinct(slots)
  claim are_positions(result, slots)

  var positions = Map<Slot, Int>()
  for at, slot in slots { positions[slot] = at }
  positions
}

fn ends_of(slots: [Slot], groups: Groups, positions: Map<Slot, Int>) -> List<Int?> {
  proved require are_positions(positions, slots)
  claim are_ends(result, slots, groups)

  slots.map(slot => end_for(slot, groups, positions))
}

fn parts_of(ends: [Int?]) -> List<List<Int>> {
  proved require every end in ends {
    if end is some(at) { 0 <= at < ends.size }
  }

  claim are_parts(result, ends)
  claim never panics

  var parts = List.filled(ends.size, List<Int>())
  for at, end in ends {
    invariant every whole, listed in parts {
      are_distinct(listed)
        and every part: Int { listed.has(part) == (0 <= part < at and ends[part] == whole) }
    }

    if end is some(whole) { parts[whole].push(at) }
  }

  parts
}

fn last_of_block(name: Text, groups: Groups) -> Slot {
  if groups.get(name) is some(group) { :subtotal(group) } else { :category(name) }
}

fn end_for(slot: Slot, groups: Groups, positions: Map<Slot, Int>) -> Int? {
  if slot is :total { return none }
  if slot is :category(name) and groups.get(name) is some(group) {
    return try positions.get(:subtotal(group))
  }

  try positions.get(:total)
}

pub fn Axis.size(self) -> Int { @slots.size }

pub fn Axis.has(self, category: Text) -> Bool { @positions.has(:category(category)) }

pub fn Axis.find(self, slot: Slot) -> Int? { try @positions.get(slot) }

pub fn Axis.heading(self, at: Int) -> Text { @slots[at].heading() }

// The names of its categories and its groups.
pub fn Axis.names(self) -> List<Text> {
  claim every name: Text {
    result.has(name) == (@slots.has(:category(name)) or @slots.has(:subtotal(name)))
  }

  @slots.filter_map(slot => slot.name())
}

pub fn Axis.is_category(self, at: Int) -> Bool { @slots[at] is :category(_) }

pub fn Axis.is_subtotal(self, at: Int) -> Bool { @slots[at] is :subtotal(_) }

pub fn Axis.is_total(self, at: Int) -> Bool { @slots[at] is :total }

// This position, and then each subtotal or total that counts its people too.
pub fn Axis.upward_from(self, at: Int) -> List<Int> {
  end = @ends[at] else return [at]
  outer = @ends[end] else return [at, end]
  [at, end, outer]
}

pub fn Axis.sums(self) -> List<Int> {
  claim every at: Int {
    result.has(at) == (0 <= at < @size() and not @is_category(at))
  }

  List.filled_by(@size(), at => at).filter(at => not @is_category(at))
}

// The positions in a sum, with its end last.
pub fn Axis.sum_at(self, end: Int) -> List<Int> { @parts[end] + [end] }

pub fn Axis.sums_with(self, at: Int) -> List<Int> {
  require 0 <= at < @size()
  claim every end: Int {
    result.has(end)
      == (0 <= end < @size() and not @is_category(end) and (end == at or @parts[end].has(at)))
  }

  var sums = List<Int>()
  if not @is_category(at) { sums.push(at) }
  if @ends[at] is some(end) { sums.push(end) }
  sums
}

pub fn Axis.count_ungrouped(self) -> Int {
  @slots.count(slot => slot is :category(name) and not @groups.has(name))
}

pub fn Axis.has_groups(self) -> Bool { @slots.any(slot => slot is :subtotal(_)) }
