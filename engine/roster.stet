// The names of the installed scripts, and the ids that stand for them.

import bitset { BitSet }
import ./bytecode { ScriptId }

pub type Roster {
  ids: Map<Text, ScriptId> = Map(),

  // Every id is below this.
  pub readonly end: Size = 0,

  // The ids of removed scripts, once they're free for reuse.
  vacant: List<ScriptId> = [],
}
  claim every _, id in @ids { id < @end and not @vacant.has(id) }
  // No two scripts have the same id.
  claim every name, id in @ids {
    every other, other_id in @ids { name == other or id != other_id }
  }
  claim every j, id in @vacant {
    id < @end and every i in 0..j { @vacant[i] != id }
  }

pub fn Roster.new() -> Roster { Roster {} }
pub fn Roster.id_of(self, name: Str) -> ScriptId? { @ids.get(name) }

// The id that a script has, or else will have once the new names are added.
pub fn Roster.id_with(self, name: Str, new_names: Set<Text>) -> ScriptId? {
  claim result == @planned_id(name, new_names)

  @id_of(name) else @unused(try new_names.position(name))
}

pub spec fn Roster.planned_id(self, name: Str, new_names: Set<Text>) -> Int? {
  if @id_of(name) is some(id) { Int(id) } else { @next_after(try new_names.position(name)) }
}

pub fn Roster.add_all(edit self, names: Set<Text>) {
  proved require every name in names { @id_of(name) is none }
  claim every name: Text { @id_of(name) == (old self).planned_id(name, names) }

  for at in 0..names.size {
    invariant every skipped in 0..names.size - at {
      @next_after(skipped) == (old self).next_after(skipped + at)
    }

    @add(names.key_at(at))
  }
}

fn Roster.add(edit self, name: Str) {
  proved require @id_of(name) is none
  claim every each: Text {
    if each == name {
      @id_of(each) == (old self).next_after(0)
    } else {
      @id_of(each) == (old self).id_of(each)
    }
  }

  claim every skipped: Size { @next_after(skipped) == (old self).next_after(skipped + 1) }

  @ids[name] = @unused(0)
  if @vacant.pop() is none { @end += 1 }
}

// Frees every id that's left with no name for reuse, apart from those that are `reserved`.
pub fn Roster.remove_all(edit self, names: Set<Text>, take reserved: BitSet) {
  claim every name: Text {
    @id_of(name) == if names.has(name) { none } else { (old self).id_of(name) }
  }

  @ids.retain((name, _) => not names.has(name))
  for _, id in @ids { reserved.add(id) }
  @vacant.clear()
  for id in 0..@end {
    if not reserved.has(id) { @vacant.push(u32(id)) }
  }
}

// The id that the next script will get, after `skipped` others.
fn Roster.unused(self, skipped: Size) -> ScriptId {
  claim result == @next_after(skipped)

  @vacant.get(@vacant.size - 1 - skipped) else u32(@end + skipped - @vacant.size)
}

spec fn Roster.next_after(self, skipped: Int) -> Int {
  if 0 <= skipped < @vacant.size {
    @vacant[@vacant.size - 1 - skipped]
  } else {
    @end + skipped - @vacant.size
  }
}
