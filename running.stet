// Runs one call to its next event, and moves its frames as they come to checkpoints.

part of callflow

fn Engine.advance(edit self, edit call: Call, id: CallId) -> Event {
  proved require @has_paused(call) and not call.history.is_waiting()
  claim @has_paused(call) and @follows(call, old self, old call)
  claim if result is :action(action) {
    action.ticket.call == id and call.history.awaits(action.ticket.number)
  }

  // The action that's returned is the one that's recorded.
  claim if result is :action(action) {
    call.history.pending() is some(recorded)
      and @library.names.stands_for(recorded, action.prompt)
      and call.history.follows(old call.history, recorded)
  } else {
    identical(call.history, old call.history)
  }

  // A first answer is only given once a skip has been allowed, and no count falls before an action.
  claim before Frame.deliver(_, _) { last Skips.allow(_, _, _, _) returned true }
  claim @skips.grows_from(old @skips, id.number, old call.history.issued)

  var steps_left: Size = @limits.steps_per_run
  @machine.load(call.top)
  loop {
    invariant @is_running(call) and @follows(call, old self, old call)

    stop = @machine.run(edit call.top, @library, edit steps_left) catch fault {
      return @fault(edit call, fault)
    }

    match take stop {
      :acting(action, index, numbers) => {
        proof @library.has_prompt(call.top.code, index)
        @machine.save(edit call, edit @pool, @library)
        spec was = call
        match call.history.reach(action) {
          :issue(number) => {
            if is_one_time(action) { call.stir() }
            proof if not is_one_time(action) { history_keeps_watch(call, was, @library) }
            ticket = Ticket { call: id, number }
            prompt = @library.executable(call.top.code).prompts[index]
            return :action(Action { ticket, numbers, prompt })
          }
          :reuse_answer(value) => {
            if not @skips.allow(id.number, call.history.issued, name_in(action)) {
              return @fault(edit call, :stuck)
            }

            call.top.deliver(value)
            @machine.load(call.top)
          }
        }
      }
      :invoking(script) => {
        if call.top.depth + 1 >= @limits.max_frames { return @fault(edit call, :too_deep) }
        @machine.enter(edit call, edit @pool, @library, script)
      }
      :finished(value) => {
        if call.top.depth == 0 { return :finished(value) }
        @machine.leave(edit call, edit @pool, @library, value)
      }
      :leaving_old_code(value) => {
        if call.top.depth == 0 { return :finished(value) }
        code = call.top.code
        @machine.leave(edit call, edit @pool, @library, value)
        @release(code, proof_only(call))
      }
      :at_old_checkpoint => {
        @machine.save(edit call, edit @pool, @library)
        @move_top(edit call)
        if @library.executable(call.top.code).is_old {
          call.top.place.next += 1
          call.top.place.position += 1
        }

        @machine.load(call.top)
      }
      :out_of_steps => {
        @machine.save(edit call, edit @pool, @library)
        return :busy
      }
    }
  }
}

// Releases the old code that a call has just returned from.
inline fn Engine.release(edit self, id: CodeId, call: ProofOnly<Call>) {
  spec codes = (old @machine).codes(call)
  proved require @machine.is_running(call, @pool, @library) and @library.covers(codes + [id])
  proved require @library.is_old(id)
  claim @is_running(call) and @library.has_released(old @library, codes + [id], codes)

  @library.release(id)
  prove @library.has_same(old @library, codes)
  proof freeing_keeps_watch(call, @machine.base(call), @library, old @library)
}

// The top frame is the one at fault. The frames are saved so that they can all be released.
fn Engine.fault(edit self, edit call: Call, fault: Fault) -> Event {
  proved require @is_running(call)
  claim @has_paused(call) and @follows(call, old self, old call) and result is :faulted(_, _)

  @machine.save(edit call, edit @pool, @library)
  :faulted(fault, @library.code(call.top.code).name)
}

// Moves every frame that can move.
inline fn Engine.catch_up(edit self, edit call: Call) {
  proved require @has_paused(call)
  claim @has_paused(call) and @follows(call, old self, old call)
  claim has_caught_up(call, @library)

  if @library.executable(call.top.code).is_old { @move_top(edit call) }
  proof if call.waiters is not :due { catches_up(call, @library) }
  if call.waiters is :due {
    @move_frames(edit call, call.top.depth)
    call.waiters = if @judge.has_held_frame() { :held } else { :settled }
    proof settles_all(@judge, call, 0, @library)
  }
}

// Moves a top frame that's on old code, if it can move. Most that are asked can't.
fn Engine.move_top(edit self, edit call: Call) {
  proved require @has_paused(call) and @library.is_old(call.top.code)
  claim @has_paused(call) and @follows(call, old self, old call)
  claim if @library.is_old(call.top.code) {
    identical(call.top, old call.top) and @library.has_same(old @library, [call.top.code])
  }

  claim not (@library.is_old(call.top.code) and can_move(call.top, call.history, [], @library))

  Code { bytecode, plan, .. } = @library.code(call.top.code)
  index = find_route(call.top.place.position, bytecode, plan) catch _ { return }
  if call.is_held_at(index) { return }

  // The plan only reads cells that this frame has.
  proof plan.reads_only_frame(call.top, bytecode)
  if plan.routes[index] is some(route) and lacks_value(call.top, route, plan.sources) { return }
  @move_frames(edit call, 0)
  if @judge.has_held_frame() { call.note_held_at(index) }
}

// Moves the top frame if it can move, and any of the `depth` that are under it.
fn Engine.move_frames(edit self, edit call: Call, depth: u32) {
  spec lowest = old call.top.depth - depth
  proved require @has_paused(call) and depth <= call.top.depth
  claim @has_paused(call) and @follows(call, old self, old call)
  claim are_judged((old call).frames(), call.frames(), lowest, call.history, old @library)
  claim @library.has_same(old @library, call.codes())
    and has_settled(@judge, call, lowest, @library)

  @judge.move_frames(edit call, edit @pool, depth, @library)
  proof @judge.leaves_sound(call, old call, lowest, @library)
  proof judging_settles(@judge, call, old call, lowest, @library)
  has_moved = @judge.release_moved(edit @library)
  prove @machine.codes(call) == call.codes() and @machine.codes(old call) == (old call).codes()
  prove @library.has_same(old @library, call.codes())
  proof call.stays_in(@library, old @library)
  prove @library.has_released(old @library, (old call).codes(), call.codes())
  if has_moved { call.stir() }
  proof judging_keeps_watch(@judge, call, old call, lowest, old @library)
  proof stays_undisturbed(call, @library, old @library)
  proof freeing_keeps_watch(call, call.top.code, @library, old @library)
}

fn Engine.end(edit self, edit calls: Calls, slot: u32) {
  proved require @keeps(calls) and calls.has_call_in(slot)
  claim @keeps(calls) and calls.is_without(old calls, slot) and @library.is_left_from(old @library)
  claim @spares_caught_up(calls, old self, old calls, slot)
  claim @skips.spares_others(old @skips, (old calls).id_at(slot).number)

  proof @lends(calls, slot)
  @drop_frames(edit calls.at(slot))
  @skips.forget(calls.id_at(slot).number)
  calls.remove(slot)
  proof @still_keeps(calls, old self, old calls, slot)
}

fn Engine.drop_frames(edit self, edit call: Call) {
  proved require @has_paused(call)
  claim @pool.is_consistent() and @pool.spares_others(old @pool, old call.top.owner)
  claim @library.covers([]) and @library.has_released(old @library, (old call).codes(), [])

  loop {
    invariant call.is_linked(@pool)
      and call.top.owner == old call.top.owner
      and @pool.spares_others(old @pool, call.top.owner)
    invariant @library.covers(call.codes())
      and @library.has_released(old @library, (old call).codes(), call.codes())
    invariant every id in call.codes() { @library.loaded(id) is not none }
    decreases call.top.depth

    if @library.executable(call.top.code).is_old { @library.release(call.top.code) }
    if call.top.depth == 0 { return }
    @pool.pop(edit call.top, edit call.under)
  }
}
