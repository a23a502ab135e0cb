const machine = Part { id: 1, gives: 1, needs: [] }

fn started(parts: [Part]) -> List<Id> { assemble(parts).steps.map(step => step.id) }

test "a tool comes after all that it needs, however the parts are listed" {
  emulator = Part { id: 10, gives: 2, needs: [1] }
  translator = Part { id: 11, gives: 3, needs: [2, 1] }
  expect started([translator, emulator, machine]) == [1, 10, 11]
  expect started([translator, machine]) == [1]
}

test "nothing runs without a working machine" {
  expect started([]).is_empty()
  expect started([Part { id: 10, gives: 2, needs: [1] }]).is_empty()
}

test "a translator written in its own language can't start itself" {
  expect started([machine, Part { id: 10, gives: 2, needs: [2, 1] }]) == [1]
}

test "two translators written in each other's languages can't start each other" {
  first = Part { id: 10, gives: 2, needs: [3, 1] }
  second = Part { id: 11, gives: 3, needs: [2, 1] }
  expect started([machine, first, second]) == [1]
  expect started([machine, first, second, Part { id: 12, gives: 3, needs: [1] }]) == [1, 12, 10]
}

test "the lower of two stacks is chosen" {
  middle = Part { id: 10, gives: 2, needs: [1] }
  roundabout = Part { id: 11, gives: 3, needs: [2] }
  direct = Part { id: 12, gives: 3, needs: [1] }
  expect started([machine, middle, roundabout, direct]) == [1, 10, 12]
}

test "a chain is cut down to the steps that its goals need" {
  emulator = Part { id: 10, gives: 2, needs: [1] }
  bystander = Part { id: 11, gives: 3, needs: [1] }
  translator = Part { id: 12, gives: 4, needs: [1, 2] }
  chain = assemble([machine, emulator, bystander, translator])
  expect chain.only_for([4]).steps == [machine, emulator, translator]
  expect chain.only_for([3, 9]).steps == [machine, bystander]
  expect chain.only_for([]).steps.is_empty()
}
