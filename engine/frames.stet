// How a paused frame is kept. With tens of thousands of calls, reading one from memory takes longer
// than running it, so the usual frame is small and is all in one place.

must only panic explicitly

import ../script { Number }
import ./bytecode { Cell, Position, Slot, first_variable, unset, zero_slot }
import ./growth { push_to_table }
import ./library { CodeId }

const packed_count = 16
const packed_unset = -(1 << 31)

// A frame can be packed if it has no more cells than this, and its numbers fit in 32 bits.
pub const packed_size = first_variable + packed_count

// A packed frame has only its variables. A wide one has all of its cells.
pub type Cells = packed([i32; packed_count]) | wide(List<Cell>)

// Where a frame will carry on, as an index into its code's instructions and as a position in the
// listing. Only the second says which side of a checkpoint it's on.
pub data Place {
  next: Position = 0,
  position: Position = 0,

  // The variable that will get the result that the frame is waiting for, or else the zero slot.
  awaited: Slot = zero_slot,
}

// Stands for a frame in a Pool.
pub type FrameId = u32

// The largest u32 is left to stand for no depth at all.
pub type Depth = u32 where it < u32.max_value()

pub data Frame {
  code: CodeId,
  place: Place = Place {},

  // How many frames are waiting under this one, and the one that invoked it, if there are any.
  depth: Depth = 0,
  below: FrameId = 0,
  cells: Cells = :packed([packed_unset; packed_count]),

  // The slot of its call.
  owner: ProofOnly<Int> = proof_only(nobody),
}

const nobody = -1

// The frames that are waiting under a call's top one, outermost first. Proofs read these, in place
// of following the links.
pub type Under = ProofOnly<List<Frame>>

// Holds every call's frames, apart from its top one. The vacant ones are linked by `below` too.
pub type Pool {
  frames: List<Frame> = [],
  vacant: FrameId = 0,
  vacant_count: Size = 0,
  vacant_ids: ProofOnly<List<FrameId>> = proof_only([]),
}

inline fn fits(value: Cell) -> Bool { packed_unset < value < -packed_unset }

inline fn widened(packed: i32) -> Cell {
  if packed == packed_unset { unset } else { packed }
}

// Makes a frame's cells from the values of its first variables.
pub inline fn Cells.new(frame_size: Size, variables: [Cell]) -> Cells {
  proved require first_variable + variables.size <= frame_size
  claim result.size() >= frame_size
  claim every slot in first_variable..frame_size {
    result.at(slot) == (variables.get(slot - first_variable) else unset)
  }

  if frame_size > packed_size { return Cells.new_wide(frame_size, variables) }
  var packed = [i32(packed_unset); packed_count]
  for at, value in variables {
    if fits(value) {
      packed[at] = i32(value)
    } else if value != unset {
      return Cells.new_wide(frame_size, variables)
    }
  }

  :packed(packed)
}

fn Cells.new_wide(frame_size: Size, variables: [Cell]) -> Cells {
  proved require first_variable + variables.size <= frame_size

  var cells = List<Cell>.filled(frame_size, unset)
  cells[zero_slot] = 0
  cells[first_variable..][..variables.size].copy_from(variables)
  :wide(cells)
}

pub inline fn unpack(packed: [i32; packed_count], edit cells: [Cell]) {
  require cells.size >= packed_size
  claim every slot in first_variable..packed_size { cells[slot] == Cells.packed(packed).at(slot) }
  claim every slot, cell in cells {
    first_variable <= slot < packed_size or cell == old cells[slot]
  }

  for at in 0..packed_count { cells[first_variable + at] = widened(packed[at]) }
}

// Returns false if a number doesn't fit, and then `packed` is of no use.
inline fn pack(cells: [Cell], edit packed: [i32; packed_count]) -> Bool {
  require cells.size >= packed_size
  claim if result {
    every slot in first_variable..packed_size { Cells.packed(packed).at(slot) == cells[slot] }
  }

  var misfits = 0
  for at in 0..packed_count {
    value = cells[first_variable + at]
    packed[at] = if fits(value) { i32(value) } else { packed_unset }
    misfits |= if fits(value) { 0 } else { value - unset }
  }

  misfits == 0
}

// Undoes `unpack` on cells that are packed, or makes them wide if a number no longer fits.
pub inline fn Cells.repack(edit self, cells: [Cell]) {
  proved require cells.size >= packed_size
  claim if old self is :packed(_) {
    @size() == packed_size
      and every slot in first_variable..packed_size { @at(slot) == cells[slot] }
  } else {
    self == old self
  }

  if edit self is :packed(packed) and not pack(cells, edit packed) {
    self = :wide(copy cells[..packed_size])
  }
}

pub spec fn Cells.size(self) -> Int {
  if self is :wide(cells) { cells.size } else { packed_size }
}

// What a variable holds, whichever form the cells have.
pub spec fn Cells.at(self, slot: Int) -> Int {
  match self {
    :packed(packed) => widened(packed.get(slot - first_variable) else packed_unset)
    :wide(cells) => cells.get(slot) else unset
  }
}

// Returns a variable's cell.
pub inline fn Cells.get(self, slot: Slot) -> Cell {
  proved require first_variable <= slot < @size()
  claim result == @at(slot)

  match self {
    :packed(packed) => widened(packed[slot - first_variable])
    :wide(cells) => cells[slot]
  }
}

pub inline fn Frame.awaited(self) -> Slot? {
  if @place.awaited == zero_slot { none } else { @place.awaited }
}

// Whether a variable has a value, counting one that's on its way. It's false if there's no slot.
pub inline fn Frame.has_value(self, variable: Slot?) -> Bool {
  proved require if variable is some(slot) { first_variable <= slot < @cells.size() }

  variable is some(slot) and (slot == @awaited() or @cells.get(slot) != unset)
}

// All of a frame that decides what its variables would hold in another version.
pub spec data Values { cells: Cells, awaited: Slot? }

pub spec fn Frame.values(self) -> Values { Values { cells: @cells, awaited: @awaited() } }

// Gives a frame the result that it's waiting for.
pub inline fn Frame.deliver(edit self, value: Number) {
  proved require @place.awaited < @cells.size()
  claim identical(self, Frame {
    ..old self,
    place: Place { ..old @place, awaited: zero_slot },
    cells: @cells,
  })

  claim @cells.size() == (old @cells).size()
  claim every slot in first_variable..@cells.size() {
    @cells.at(slot) == if slot == old @place.awaited { value } else { (old @cells).at(slot) }
  }

  slot = replace(edit @place.awaited, zero_slot)
  if edit @cells is :packed(packed) and fits(value) {
    // Writing them all lets `unpack` read them back at once, and does nothing for the zero slot.
    for at in 0..packed_count {
      packed[at] = if u32(first_variable + at) == slot { i32(value) } else { packed[at] }
    }
  } else if slot != zero_slot {
    @cells.set_wide(slot, value)
  }
}

fn Cells.set_wide(edit self, slot: Slot, value: Number) {
  proved require slot < @size()

  if self is :packed(packed) {
    var cells = List<Cell>.filled(packed_size, 0)
    unpack(packed, edit cells)
    self = :wide(cells)
  }

  if edit self is :wide(cells) { cells[slot] = value }
}

pub inline fn deeper(depth: Depth) -> Depth { Depth.of(depth + 1) else too_many() }

// That many would take hundreds of gigabytes.
pub fn too_many() -> never { panic("there are fewer than 2^32 calls and frames") }

pub fn Pool.new() -> Pool { Pool {} }

pub fn Pool.frame(self, id: FrameId) -> edit Frame {
  require id < @frames.size

  @frames[id]
}

// Is only for guessing what to fetch, so any id will do.
pub inline fn Pool.below(self, id: FrameId) -> FrameId { @frames.get(id)?.below else id }
pub inline fn Pool.prefetch(self, id: FrameId) { @frames.prefetch(id) }

// Whether the links from a top frame lead through these frames, which are all its call's own.
pub spec fn Pool.holds(self, under: [Frame], top: Frame) -> Bool {
  @is_consistent() and top.owner != nobody and every depth, frame in under {
    frame.depth == depth
      and frame.owner == top.owner
      and @frames.get(frame_id_at(under, top, depth)) is some(kept)
      and identical(kept, frame)
  }
}

pub spec fn codes_of(frames: [Frame]) -> [CodeId] {
  claim every frame in frames { result.has(frame.code) }

  frames.map(frame => frame.code)
}

pub spec fn frame_id_at(under: [Frame], top: Frame, depth: Int) -> FrameId {
  if under.get(depth + 1) is some(above) { above.below } else { top.below }
}

// Whether only one call's frames have changed.
pub spec fn Pool.spares_others(self, before: Pool, owner: Int) -> Bool {
  every id, frame in before.frames {
    frame.owner == nobody
      or frame.owner == owner
      or (@frames.get(id) is some(kept) and identical(kept, frame))
  }
}

pub spec fn Pool.is_consistent(self) -> Bool {
  @vacant_ids.size == @vacant_count
    and (@vacant_ids.last() else @vacant) == @vacant
    and every j, id in @vacant_ids {
      @frames.get(id) is some(frame)
        and frame.owner == nobody
        and frame.cells is :packed(_)
        and (j == 0 or frame.below == @vacant_ids[j - 1])
        and every i in 0..j { @vacant_ids[i] != id }
    }
}

// Returns a frame to fill in, whose cells are packed.
inline fn Pool.allocate(edit self) -> FrameId {
  proved require @is_consistent()
  claim @is_consistent() and not @vacant_ids.has(result)
  claim (old @frames).is_prefix_of(@frames) and @frames.size <= max(old @frames.size, result + 1)
  claim @frames.get(result) is some(frame) and frame.owner == nobody and frame.cells is :packed(_)

  if @vacant_count == 0 {
    push_to_table(edit @frames, Frame { code: 0 })
    return FrameId.of(@frames.size - 1) else too_many()
  }

  @vacant_count -= 1
  @vacant_ids = proof_only(@vacant_ids[..@vacant_count])
  replace(edit @vacant, @frames[@vacant].below)
}

// Puts a new frame with no values on top of a call's stack.
pub fn Pool.push(edit self, edit top: Frame, edit under: Under, code: CodeId) {
  proved require @holds(under, top) and top.depth == under.size
  claim @holds(under, top) and @spares_others(old self, top.owner)
  claim identical(under, old under + [old top])
  claim top.code == code
    and top.place == Place {}
    and top.depth == under.size
    and top.owner == old top.owner

  below = @allocate()
  under = proof_only(under + [top])
  @frames[below] =
    replace(edit top, Frame { code, depth: deeper(top.depth), below, owner: top.owner })
}

// Links a frame in straight under a call's top one, and packs its cells if it can.
pub inline fn Pool.insert(
  edit self,
  edit top: Frame,
  edit under: Under,
  code: CodeId,
  place: Place,
  depth: Depth,
  cells: [Cell],
) {
  proved require @holds(under, top) and depth == under.size and cells.size >= packed_size
  claim @holds(under, top) and @spares_others(old self, top.owner)
  claim identical(top, Frame { ..old top, below: top.below })
  claim under.size == depth + 1 and identical(under[..depth], old under)
  claim under[depth].code == code
    and under[depth].place == place
    and under[depth].cells.size() == packed_size
  claim every slot in first_variable..packed_size { under[depth].cells.at(slot) == cells[slot] }

  id = @allocate()
  edit frame = @frames[id]
  (frame.code, frame.place, frame.depth, frame.owner) = (code, place, depth, top.owner)
  frame.below = replace(edit top.below, id)
  frame.cells.repack(cells)
  under = proof_only(under + [frame])
}

// Drops a call's top frame, so that the one below takes its place.
pub inline fn Pool.pop(edit self, edit top: Frame, edit under: Under) {
  proved require @holds(under, top) and under.size > 0
  claim @holds(under, top) and @spares_others(old self, top.owner)
  claim identical(under + [top], old under)
    and top.depth == under.size
    and top.owner == old top.owner

  id = top.below
  top = replace(edit @frames[id], Frame { code: 0, below: @vacant })
  @vacant = id
  @vacant_count += 1
  @vacant_ids = proof_only(@vacant_ids + [id])
  under = proof_only(under[..under.size - 1])
}
