// A slow, plain version of the books, written from NOTES.md, for the random runs to compare with.

pub type Place = cupboard | in_transit | installed | written_off

pub data Cartridge { sku: Text, floor_id: Int, place: Place = :cupboard, move_id: Int? = none }

// `bay` is one color of one printer. `sku` is none if the replacement is untraced.
pub data Replacement { bay: Int, floor_id: Int, at: Moment, sku: Text? }

pub data Count { floor_id: Int, sku: Text, at: Moment }

fn Count.has_seen(self, floor_id: Int, sku: Str, arrived_at: Moment) -> Bool {
  @floor_id == floor_id and @sku == sku and @at > arrived_at
}

// A delivery, or a move that's been marked as arrived, which goes by when it was sent.
pub data Arrival { floor_id: Int, sku: Text, at: Moment }

// `replacement` is its position in the list of those, or none for a rise.
pub data Doubt { floor_id: Int, sku: Text, replacement: Int? }

// Each list has the oldest first.
pub data Books {
  cartridges: List<Cartridge> = [],
  replacements: List<Replacement> = [],
  counts: List<Count> = [],
  finds: List<Count> = [],  // One for each cartridge that was found, until a delivery matches it.
  arrivals: List<Arrival> = [],
  doubts: List<Doubt> = [],
}

pub fn Books.count(self, floor_id: Int, sku: Str, place: Place = :cupboard) -> Int {
  @cartridges.count(c => c.floor_id == floor_id and c.sku == sku and c.place == place)
}

fn Books.oldest(self, floor_id: Int, skus: [Text], place: Place = :cupboard) -> Int? {
  @cartridges.find_where(c => c.floor_id == floor_id and skus.has(c.sku) and c.place == place)
}

pub fn Books.add(edit self, floor_id: Int, sku: Str) {
  @cartridges.push(Cartridge { sku, floor_id })
}

pub fn Books.is_counted_since(self, floor_id: Int, sku: Str, at: Moment) -> Bool {
  @counts.any(count => count.has_seen(floor_id, sku, at))
}

pub fn Books.is_seen_since(self, floor_id: Int, sku: Str, at: Moment) -> Bool {
  @is_counted_since(floor_id, sku, at)
    or @arrivals.any(a => a.floor_id == floor_id and a.sku == sku and a.at > at)
}

// Adds a cartridge that came at that time, and fits those bays.
pub fn Books.add_late(edit self, floor_id: Int, sku: Str, at: Moment, bays: [Int]) {
  for edit earlier in @replacements {
    if earlier.sku is none
        and earlier.floor_id == floor_id
        and earlier.at >= at
        and bays.has(earlier.bay) {
      earlier.sku = sku
      return @cartridges.push(Cartridge { sku, floor_id, place: :installed })
    }
  }

  if not @is_counted_since(floor_id, sku, at) {
    @add(floor_id, sku)
  } else if @finds.find_where(count => count.has_seen(floor_id, sku, at)) is some(same) {
    _ = @finds.remove(same)
  } else {
    @cartridges.push(Cartridge { sku, floor_id, place: :written_off })
  }
}

// Returns how many replacements it traced.
pub fn Books.record_count(edit self, floor_id: Int, sku: Str, quantity: Int, at: Moment) -> Int {
  @counts.push(Count { floor_id, sku, at })
  var traced = 0
  for replacement in 0..@replacements.size {
    if @count(floor_id, sku) > quantity and @doubts.has(Doubt { floor_id, sku, replacement }) {
      @replacements[replacement].sku = @install(floor_id, [sku], [], none)
      traced += 1
    }
  }

  @doubts.retain(doubt => doubt.floor_id != floor_id or doubt.sku != sku)
  while @count(floor_id, sku) > quantity { @write_off(floor_id, sku) }
  while @count(floor_id, sku) < quantity {
    first_move = @cartridges
      .filter(c => c.floor_id == floor_id and c.sku == sku and c.place == :in_transit)
      .min_by(c => c.move_id else 0)
    if first_move is some(carried) {
      @cartridges[@cartridges.find(carried) else panic("it's in the list")].place = :cupboard
    } else {
      @add(floor_id, sku)
      @finds.push(Count { floor_id, sku, at })
    }
  }

  traced
}

pub fn Books.write_off(edit self, floor_id: Int, sku: Str) {
  @cartridges[@oldest(floor_id, [sku]) else panic("the cupboard has one")].place = :written_off
}

pub fn Books.send(edit self, from: Int, to: Int, sku: Str, move_id: Int) {
  at = @oldest(from, [sku]) else panic("the cupboard has one")
  @cartridges[at] = Cartridge { sku, floor_id: to, place: :in_transit, move_id }
}

pub fn Books.end_move(edit self, move_id: Int, place: Place) {
  for edit cartridge in @cartridges {
    if cartridge.move_id == move_id and cartridge.place == :in_transit { cartridge.place = place }
  }
}

// A printer on `floor_id` that takes `skus` got a new cartridge. `claimed` has the type that it had
// claimed, if any, and `claimed_cupboard` is the floor whose cupboard that was in.
pub fn Books.install(
  edit self,
  floor_id: Int,
  skus: [Text],
  claimed: [Text],
  claimed_cupboard: Int?,
) -> Text? {
  choices = [
    @oldest(floor_id, claimed),
    @oldest(floor_id, skus),
    @oldest(floor_id, claimed, :in_transit),
    @oldest(floor_id, skus, :in_transit),
    @oldest(claimed_cupboard else floor_id, claimed),
  ]
  for choice in choices {
    edit cartridge = @cartridges[choice else continue]
    cartridge.place = :installed
    return cartridge.sku
  }

  none
}

// Puts in doubt each cupboard on those floors that has a spare of one of those types.
pub fn Books.doubt(edit self, floor_ids: [Int], skus: [Text], replacement: Int?) {
  for floor_id in floor_ids {
    for sku in skus {
      if @count(floor_id, sku) > 0 { @doubts.push(Doubt { floor_id, sku, replacement }) }
    }
  }
}

// Ends the doubts on cupboards that are now empty, and from replacements that are now traced.
pub fn Books.end_doubts(edit self) {
  @doubts = @doubts.filter(
    doubt => @count(doubt.floor_id, doubt.sku) > 0
      and not (doubt.replacement is some(at) and @replacements[at].sku is not none)
  )
}
