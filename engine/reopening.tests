import ../script { Script, act }
import ./bytecode { Bytecode }
import ./compiler { compile }
import ./sample_sets { Run, flat_set, made_alone }

test "the first action to come is the one that a search of them all finds" (
  runs: List<List<Run>>,
  stride: u16,
) {
  var search = Search.new(), set = SharedSet.new(), history = History.new(), had = Set<Name>()
  of_name = List.filled_by(10_000, name => u32(name * stride % 1_009))
  for more in runs.first_items(4) {
    search.algebra.add_all(edit set, made_alone(flat_set(more)))
    for _ in 0..3 {
      to_come = set.list().filter(action => is_one_time(action) or not had.has(name_in(action)))
      first = search.first_to_come(set, history, Ranks { of_name })
      expect first == to_come.min_by(action => (is_one_time(action), of_name[name_in(action)]))

      // The call has it as one-time, so the next search has to pass over it.
      name = name_in(first else break)
      _ = history.reach(marked(name, true))
      _ = history.answer(history.issued, 0)
      had.add(name)
    }
  }
}

// Ranks a program that has repeatable actions with these names, in this order.
fn revise_to(edit ranks: Ranks, names: [Name]) {
  var code = compile(Script { name: "main", steps: names.map(name => act("{name}")) })
  for at, edit request in code.requests { request.action = marked(names[at], false) }
  var program = List<read Bytecode>()
  program.push(code)
  ranks.revise(program, names.size)
}

test "a search that's kept while the ranks change goes by the new ones" {
  var search = Search.new(), ranks = Ranks.new()
  both = made_alone(flat_set([(0, 2, 1)]))
  orders: List<List<Name>> = [[0, 1], [1, 0], [0, 1]]
  for names in orders {
    revise_to(edit ranks, names)
    expect search.reopened_action(both, History.new(), both, ranks) == names[0]
  }
}
