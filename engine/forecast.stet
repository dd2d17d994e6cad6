// Tries an upgrade on copies of the calls' frames, and adds up what they would miss.

import ./actions { Names }
import ./calls { Call }
import ./changes { Changes }
import ./frames { Frame, Pool, codes_of }
import ./library { Code, CodeId, Library }
import ./migration { Judge, are_held_in }
import ./misses { Misses }
import ./moves { find_route }
import ./shared_set { Algebra, SharedSet }
import ./totals { Loss, Total, Totals }

pub type Forecast {
  // Has the verdicts on the latest call.
  pub readonly judge: Judge = Judge.new(),

  // Has an entry for each code, which is filled in when a frame is first found there.
  changes: List<Changes?>,
  totals: Totals,
  algebra: Algebra = Algebra.new(),
}

// Some of a call's frames as they are, as the upgrade would leave them, and what each would miss by
// moving, either at once or later.
pub data Fates { before: List<Frame>, after: List<Frame>, misses: List<Misses> }

pub spec fn Fates.are_in(self, library: Library) -> Bool {
  @before.size == @after.size and every at, frame in @before {
    library.can_judge(frame)
      and library.can_judge(@after[at])
      and (@after[at].code == frame.code or library.is_old(frame.code))
  }
}

pub fn Forecast.new(library: Library) -> Forecast {
  Forecast { changes: List.filled(library.codes.size, none), totals: Totals.new(library.names) }
}

// Judges a call's top frame and the `depth` that are under it, and counts what they would miss.
pub fn Forecast.add_call(edit self, call: Call, pool: Pool, depth: u32, library: Library) -> Fates {
  proved require call.is_linked(pool) and depth <= call.top.depth and library.is_compared()
  proved require every frame in call.frames() { library.can_judge(frame) }
  claim result.are_in(library) and are_held_in(@judge.verdicts, codes_of(result.after), library)

  before = call.upper_frames(pool, depth)
  after = @judge.rehearse(call, pool, depth, library)
  var misses = List<Misses>(), losses = List<Loss>()
  for at, frame in before {
    is_at_once = after[at].code != frame.code
    missed = Misses.new(@at_stake(frame, is_at_once, library), call.history)
    if not missed.is_empty() {
      losses.push(Loss {
        code: frame.code,
        position: frame.place.position,
        is_at_once,
        misses: missed,
      })
    }

    misses.push(missed)
  }

  @totals.add_call(losses)
  Fates { before, after, misses }
}

// What a frame would miss if its call had been issued nothing.
fn Forecast.at_stake(edit self, frame: Frame, is_at_once: Bool, library: Library) -> SharedSet {
  proved require library.is_compared() and library.can_judge(frame)

  Code { is_old, bytecode, .. } = library.code(frame.code)
  if not is_old { return SharedSet.new() }
  if @changes[frame.code] is none {
    @changes[frame.code] = Changes.new(frame.code, library, edit @algebra)
  }

  edit changes = @changes[frame.code] else panic("they were just worked out")
  if is_at_once {
    changes.missed_at[checkpoint_of(frame, library)]
  } else {
    changes.missed_from(frame.place.position, bytecode, edit @algebra)
  }
}

// For old code that one of the calls so far has a frame in.
pub fn Forecast.changes_for(self, id: CodeId) -> read Changes {
  @changes[id] else panic("they're worked out when a frame is found there")
}

pub fn Forecast.list_totals(edit self, names: Names) -> List<Total> {
  @totals.list(names, edit @algebra)
}

// Returns the index of the checkpoint that a frame would move from.
pub fn checkpoint_of(frame: Frame, library: Library) -> u32 {
  proved require library.is_compared() and library.is_old(frame.code) and library.can_judge(frame)

  Code { bytecode, plan, .. } = library.code(frame.code)
  find_route(frame.place.position, bytecode, plan) catch _ { panic("it would move") }
}
