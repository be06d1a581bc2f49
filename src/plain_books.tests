// A slow, plain version of the books, written from NOTES.md, for the random runs to compare with.

pub type Place = cupboard | in_transit | installed | written_off

// `delivery` is the position of the one that brought it.
pub data Cartridge {
  sku: Text,
  floor_id: Int,
  delivery: Int,
  place: Place = :cupboard,
  move_id: Int? = none,
  written_off_at: Moment? = none,
  written_off_by: Int? = none,  // The position of the late delivery whose write-off it is.
}

pub data Delivery {
  floor_id: Int,
  sku: Text,
  quantity: Int,
  at: Moment,
  matched: Int = 0,
  is_found: Bool = false,
  is_void: Bool = false,
}

// `bay` is one color of one printer. `sku` is none if the replacement is untraced.
pub data Replacement { bay: Int, floor_id: Int, at: Moment, sku: Text? }

pub data Count { floor_id: Int, sku: Text, at: Moment }

fn Count.has_seen(self, floor_id: Int, sku: Str, arrived_at: Moment) -> Bool {
  @floor_id == floor_id and @sku == sku and @at > arrived_at
}

// A move that's been marked as arrived, which goes by when it was sent.
pub data Arrival { floor_id: Int, sku: Text, at: Moment }

// `replacement` is its position in the list of those, or none for a rise.
pub data Doubt { floor_id: Int, sku: Text, replacement: Int? }

// Each list has the oldest first.
pub data Books {
  cartridges: List<Cartridge> = [],
  deliveries: List<Delivery> = [],
  replacements: List<Replacement> = [],
  counts: List<Count> = [],
  finds: List<Count> = [],  // One for each cartridge that was found, until a delivery matches it.
  arrivals: List<Arrival> = [],
  doubts: List<Doubt> = [],
}

pub fn Books.count(self, floor_id: Int, sku: Str, place: Place = :cupboard) -> Int {
  @cartridges.count(c => c.floor_id == floor_id and c.sku == sku and c.place == place)
}

fn Books.oldest(self, floor_id: Int, skus: [Text], place: Place = :cupboard) -> Int? {
  @cartridges.find_where(c => c.floor_id == floor_id and skus.has(c.sku) and c.place == place)
}

// Adds a cartridge of the latest delivery.
pub fn Books.add(edit self, floor_id: Int, sku: Str, place: Place = :cupboard) {
  @cartridges.push(Cartridge { sku, floor_id, delivery: @deliveries.size - 1, place })
}

pub fn Books.is_counted_since(self, floor_id: Int, sku: Str, at: Moment) -> Bool {
  @counts.any(count => count.has_seen(floor_id, sku, at))
}

pub fn Books.is_seen_since(self, floor_id: Int, sku: Str, at: Moment) -> Bool {
  @is_counted_since(floor_id, sku, at)
    or @deliveries.any(d => d.floor_id == floor_id and d.sku == sku and d.at > at and not d.is_void)
    or @arrivals.any(a => a.floor_id == floor_id and a.sku == sku and a.at > at)
}

// Adds a cartridge of the latest delivery, which came at that time, and fits those bays.
pub fn Books.add_late(edit self, floor_id: Int, sku: Str, at: Moment, bays: [Int]) {
  for edit earlier in @replacements {
    if earlier.sku is none
        and earlier.floor_id == floor_id
        and earlier.at >= at
        and bays.has(earlier.bay) {
      earlier.sku = sku
      return @add(floor_id, sku, :installed)
    }
  }

  if not @is_counted_since(floor_id, sku, at) {
    @add(floor_id, sku)
  } else if @match_find(floor_id, sku, at) {
    @deliveries[@deliveries.size - 1].matched += 1
  } else {
    @add(floor_id, sku, :written_off)
    @cartridges[@cartridges.size - 1].written_off_by = @deliveries.size - 1
  }
}

fn Books.match_find(edit self, floor_id: Int, sku: Str, at: Moment) -> Bool {
  same = @finds.find_where(count => count.has_seen(floor_id, sku, at)) else return false
  _ = @finds.remove(same)
  true
}

// Returns false if it's refused.
pub fn Books.void(edit self, which: Int) -> Bool {
  delivery = copy @deliveries[which]
  if delivery.is_void or delivery.is_found { return false }

  here = @cartridges
    .filter(c => c.floor_id == delivery.floor_id and c.sku == delivery.sku)
    .sorted_by(c => c.delivery != which)
  spares = here.filter(c => c.place == :cupboard)
  gone = here
    .filter(c => c.written_off_at is some(at) and (at >= delivery.at or c.delivery == which))
    .sorted_by(c => c.written_off_at else panic("it's written off"))
  is_counted = @is_counted_since(delivery.floor_id, delivery.sku, delivery.at)
  in_order = if is_counted { gone + spares } else { spares + gone }
  added = delivery.quantity - delivery.matched
  if in_order.size < added { return false }

  taken = if is_counted { gone.first_items(added) } else { in_order[..added] }
  for each in taken {
    _ = @cartridges.remove(@cartridges.find(each) else panic("it's in the list"))
  }

  @deliveries[which].is_void = true
  Count { floor_id, sku, at } = @counts.first_where(
    count => count.has_seen(delivery.floor_id, delivery.sku, delivery.at)
  ) else return true
  if taken.size < added {
    @deliveries.push(Delivery { floor_id, sku, quantity: added - taken.size, at, is_found: true })
  }

  // Another late delivery keeps its number of write-offs, if the void one has left enough.
  owners =
    taken.filter_map(c => c.written_off_by).filter(by => not @deliveries[by].is_void).sorted()
  left = gone[taken.size..].filter(c => match c.written_off_by {
    some(by) => @deliveries[by].is_void
    none => c.written_off_at is some(then) and then <= at
  })

  for n, each in left.first_items(owners.size) {
    @cartridges[@cartridges.find(each) else panic("it's in the list")].written_off_by = owners[n]
  }

  unmatched = copy @finds
  @match_afresh()
  var freed = copy @finds
  for find in unmatched {
    _ = freed.remove(freed.find(find) else panic("it's still unmatched"))
  }

  for late in 0..@deliveries.size { @match_write_offs(late, edit freed) }
  true
}

fn Books.match_write_offs(edit self, which: Int, edit freed: List<Count>) {
  late = copy @deliveries[which]
  if late.is_void { return }
  own = @cartridges
    .filter(c => c.written_off_by == which)
    .sorted_by(c => c.written_off_at else panic("it's written off"))
  for each in own {
    _ = freed.remove(
      freed.find_where(find => find.has_seen(late.floor_id, late.sku, late.at)) else return
    )
    expect @match_find(late.floor_id, late.sku, late.at)
    @deliveries[which].matched += 1
    _ = @cartridges.remove(@cartridges.find(each) else panic("it's in the list"))
  }
}

fn Books.match_afresh(edit self) {
  @finds = @deliveries
    .filter(d => d.is_found)
    .sorted_by(d => d.at)
    .flat_map(d => List.filled(d.quantity, Count { floor_id: d.floor_id, sku: d.sku, at: d.at }))
  for d in @deliveries.filter(d => not d.is_void) {
    for _ in 0..d.matched { expect @match_find(d.floor_id, d.sku, d.at) }
  }
}

// Gives that time to the cartridges that have just been written off.
pub fn Books.date_write_offs(edit self, at: Moment) {
  for edit c in @cartridges {
    if c.place == :written_off and c.written_off_at is none { c.written_off_at = at }
  }
}

// Returns how many replacements it traced.
pub fn Books.record_count(edit self, floor_id: Int, sku: Str, quantity: Int, at: Moment) -> Int {
  @counts.push(Count { floor_id, sku, at })
  var traced = 0
  for replacement in 0..@replacements.size {
    if @count(floor_id, sku) > quantity and @doubts.has(Doubt { floor_id, sku, replacement }) {
      @replacements[replacement].sku = @install(floor_id, [sku], [], none)
      traced += 1
    }
  }

  @doubts.retain(doubt => doubt.floor_id != floor_id or doubt.sku != sku)
  while @count(floor_id, sku) > quantity { @write_off(floor_id, sku) }
  found = quantity - @count(floor_id, sku) - @count(floor_id, sku, :in_transit)
  if found > 0 {
    @deliveries.push(Delivery { floor_id, sku, quantity: found, at, is_found: true })
  }

  while @count(floor_id, sku) < quantity {
    first_move = @cartridges
      .filter(c => c.floor_id == floor_id and c.sku == sku and c.place == :in_transit)
      .min_by(c => c.move_id else 0)
    if first_move is some(carried) {
      @cartridges[@cartridges.find(carried) else panic("it's in the list")].place = :cupboard
    } else {
      @add(floor_id, sku)
      @finds.push(Count { floor_id, sku, at })
    }
  }

  traced
}

pub fn Books.write_off(edit self, floor_id: Int, sku: Str) {
  @cartridges[@oldest(floor_id, [sku]) else panic("the cupboard has one")].place = :written_off
}

pub fn Books.send(edit self, from: Int, to: Int, sku: Str, move_id: Int) {
  at = @oldest(from, [sku]) else panic("the cupboard has one")
  @cartridges[at] = Cartridge { ..@cartridges[at], floor_id: to, place: :in_transit, move_id }
}

pub fn Books.end_move(edit self, move_id: Int, place: Place) {
  for edit cartridge in @cartridges {
    if cartridge.move_id == move_id and cartridge.place == :in_transit { cartridge.place = place }
  }
}

// A printer on `floor_id` that takes `skus` got a new cartridge. `claimed` has the type that it had
// claimed, if any, and `claimed_cupboard` is the floor whose cupboard that was in.
pub fn Books.install(
  edit self,
  floor_id: Int,
  skus: [Text],
  claimed: [Text],
  claimed_cupboard: Int?,
) -> Text? {
  choices = [
    @oldest(floor_id, claimed),
    @oldest(floor_id, skus),
    @oldest(floor_id, claimed, :in_transit),
    @oldest(floor_id, skus, :in_transit),
    @oldest(claimed_cupboard else floor_id, claimed),
  ]
  for choice in choices {
    edit cartridge = @cartridges[choice else continue]
    cartridge.place = :installed
    return cartridge.sku
  }

  none
}

// Puts in doubt each cupboard on those floors that has a spare of one of those types.
pub fn Books.doubt(edit self, floor_ids: [Int], skus: [Text], replacement: Int?) {
  for floor_id in floor_ids {
    for sku in skus {
      if @count(floor_id, sku) > 0 { @doubts.push(Doubt { floor_id, sku, replacement }) }
    }
  }
}

// Ends the doubts on cupboards that are now empty, and from replacements that are now traced.
pub fn Books.end_doubts(edit self) {
  @doubts = @doubts.filter(
    doubt => @count(doubt.floor_id, doubt.sku) > 0
      and not (doubt.replacement is some(at) and @replacements[at].sku is not none)
  )
}
