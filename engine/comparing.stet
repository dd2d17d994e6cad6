// Compares each old version with the current one, so that its frames can be judged.

part of library

// Compares old code with its current version, unless it has been already and nothing that either
// could reach has changed. Call this before any of its frames is judged.
pub fn Library.compare_versions(edit self) {
  claim @is_compared()
  claim identical(@names, old @names)
    and @grows_from(old self, [])
    and @codes.size == old @codes.size

  var old_ids = List<CodeId>()
  for id, entry in @codes {
    if entry is some(code) and code.is_old { old_ids.push(u32(id)) }
  }

  if old_ids.is_empty() { return }
  var algebra = Algebra.new()
  @update_prospects(old_ids, edit algebra)
  for at, id in old_ids {
    invariant every each: CodeId { @is_old(each) == old_ids.has(each) }
    invariant @grows_from(old self, []) and @codes.size == old @codes.size
    invariant every done in old_ids[..at] { @is_compared_at(done) }

    if @code(id).compared_with != @code(@successor_of(id)).version { @compare(id, edit algebra) }
  }

  if old_ids.any(id => @code(id).plan.reopens_actions) {
    @ranks.revise(bytecode_of(@current, @codes), @names.end())
    @find_step_actions(edit algebra)
  }
}

// Any code may come to be above a frame that's on old code.
fn Library.find_step_actions(edit self, edit algebra: Algebra) {
  claim identical(self, Library { ..old self, codes: @codes }) and @codes.size == old @codes.size
  claim @has_step_actions()
  claim every id, entry in @codes { is_same_but_for_step_actions(entry, old @codes[id]) }

  for edit entry in @codes {
    edit code = entry else continue
    if code.step_actions is not none { continue }
    actions = actions_of_steps(code.bytecode, @prospects, edit algebra)

    // The start of most scripts leads to every step, so one set can serve for both.
    code.step_actions = algebra.reusing(@prospects[code.script].reach, actions)
  }
}

// Code has to be compared again if either version invokes a script whose prospect has changed.
fn Library.update_prospects(edit self, old_ids: [CodeId], edit algebra: Algebra) {
  proved require every id: CodeId { @is_old(id) == old_ids.has(id) }
  claim @grows_from(old self, [])
    and @codes.size == old @codes.size
    and identical(@names, old @names)
    and @has_same_current(old self)

  differs = revise_prospects(
    bytecode_of(@current, @codes),
    @invocation_graph,
    @is_edited,
    edit @prospects,
    edit algebra,
  )
  @is_edited.fill(false)
  forget_step_actions(edit @codes, differs)
  spec codes = @codes

  // The code that still has its step actions only invokes scripts whose prospects are as they were.
  prove every entry in @codes {
    if entry is some(code) { code.has_true_step_actions(@prospects) }
  } by {
    if entry is some(code) and code.step_actions is not none {
      keeps_reach_nodes(code.bytecode, @prospects, old @prospects)
    }
  }

  for at, id in old_ids {
    invariant every each, entry in codes {
      identical(@codes[each], entry)
        or (entry is some(code)
          and identical(@codes[each], some(Code { ..code, compared_with: none })))
    }

    invariant every done in old_ids[..at] {
      if @codes[done] is some(code) and code.compared_with is not none {
        @current.get(code.script) is some(current)
          and (old @codes).get(current) is some(some(successor))
          and code.is_unaffected(successor, @prospects, old @prospects)
      }
    }

    from = code_in(@codes, id)
    to = code_in(@codes, @current[from.script])
    is_stale = from.invokes_any(differs) or to.invokes_any(differs)
    proof if not is_stale {
      keeps_reach_nodes(from.bytecode, @prospects, old @prospects)
      keeps_reach_nodes(to.bytecode, @prospects, old @prospects)
    }

    if is_stale and edit @codes[id] is some(code) { code.compared_with = none }
  }
}

// Drops them from the code that invokes a script whose prospect has changed.
fn forget_step_actions(edit codes: [Code?], differs: [Bool]) {
  claim every id, entry in codes { is_same_but_for_step_actions(entry, old codes[id]) }
  claim every id, entry in codes {
    if entry is some(code) and code.step_actions is not none {
      identical(entry, old codes[id]) and every invocation in code.bytecode.invocations {
        differs.get(invocation.callee) == false
      }
    }
  }

  for edit entry in codes {
    edit code = entry else continue
    if code.step_actions is not none and code.invokes_any(differs) { code.step_actions = none }
  }
}

fn Library.compare(edit self, id: CodeId, edit algebra: Algebra) {
  proved require @is_old(id)
  claim @has_same_current(old self) and @is_compared_at(id)
  claim identical(self, Library { ..old self, codes: @codes }) and @codes.size == old @codes.size
  claim every other, entry in old @codes {
    if other == id and entry is some(was) {
      @codes[id] is some(code)
        and identical(code, Code { ..was, plan: code.plan, compared_with: code.compared_with })
    } else {
      identical(@codes[other], entry)
    }
  }

  from = @code(id).bytecode
  successor = @code(@successor_of(id))
  reopened = reopened_at_checkpoints(from, successor.bytecode, @prospects, edit algebra)
  plan = Plan.new(from, successor.bytecode, reopened)
  version = successor.version

  edit code = @codes[id] else panic("it was just read")
  code.plan = plan
  code.compared_with = version
}

fn Code.invokes_any(self, scripts: [Bool]) -> Bool {
  @bytecode.invocations.any(invocation => scripts[invocation.callee])
}
