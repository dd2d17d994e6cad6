// Counts the frames in old code, and frees the code and the names that nothing needs any more.

part of library

// Takes the number of frames in each code, and frees the old code that has none.
pub fn Library.keep_occupied(edit self, frame_counts: [Size]) {
  require frame_counts.size == @codes.size
  claim @is_left_from(old self)
  claim every id, count in frame_counts {
    if (old self).is_old(id) {
      @frames_in(id) == count and (@codes[id] is none) == (count == 0)
    }
  }

  for id, count in frame_counts {
    invariant @is_left_from(old self)
    invariant every later in id..@codes.size { identical(@codes[later], old @codes[later]) }
    invariant every done in 0..id {
      if (old self).is_old(done) {
        @frames_in(done) == frame_counts[done]
          and (@codes[done] is none) == (frame_counts[done] == 0)
      }
    }

    code = @codes[id] else continue
    if not code.is_old { continue }
    @frame_counts[id] = count
    if count == 0 { @free(u32(id)) }
  }
}

// Records that a frame has left some code, and frees the code if it's old and that was its last.
pub fn Library.release(edit self, id: CodeId) {
  proved require @loaded(id) is some(code) and (@frames_in(id) > 0 or not code.is_old)
  claim never panics
  claim @is_left_from(old self)
  claim if (old self).is_old(id) {
    @frames_in(id) == (old self).frames_in(id) - 1 and (@codes[id] is none) == (@frames_in(id) == 0)
  }

  claim every other in 0..@codes.size {
    other == id
      or (identical(@codes[other], old @codes[other])
        and @frames_in(other) == (old self).frames_in(other))
  }

  if not @code(id).is_old { return }
  @frame_counts[id] -= 1
  if @frame_counts[id] == 0 { @free(id) }
}

// A current version can only be freed once it's its script's last, and leaves the script with none.
fn Library.free(edit self, id: CodeId) {
  proved require @loaded(id) is some(code) and (code.is_old or not @has_old_version(code.script))

  Code { script, is_old, .. } = @code(id)
  if not is_old { @current[script] = no_code }
  @codes[id] = none
  @executables[id] = Executable {}
  @vacant.push(id)
}

// Forgets the names of actions that no code has or counts, and that aren't among those given.
pub fn Library.retain_names(edit self, take in_use: BitSet) {
  claim identical(self, Library { ..old self, names: @names })
  claim (old @names).extends(@names)
  claim every text: Text {
    if (old @names).number_of(text) is some(name) and in_use.has(name) {
      @names.number_of(text) == name
    }
  }

  for id, entry in @codes {
    invariant every name: Name {
      if (old in_use).has(name) { in_use.has(name) }
    }

    invariant every done in @codes[..id] {
      if done is some(code) { code.has_names_in(in_use) }
    }

    if entry is some(code) { code.add_names_to(edit in_use) }
  }

  @add_removed_names_to(edit in_use)
  @names.retain(in_use)
}

fn Code.add_names_to(self, edit found: BitSet) {
  claim @has_names_in(found)
  claim every name: Name {
    if (old found).has(name) { found.has(name) }
  }

  for request in @bytecode.requests { found.add(name_in(request.action)) }
}

spec fn Code.has_names_in(self, names: BitSet) -> Bool {
  every request in @bytecode.requests { names.has(name_in(request.action)) }
}
