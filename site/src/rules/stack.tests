import ../testing/buildings { by_aveline, by_odo }

fn finished(designs: [Design]) -> Stack {
  var stack = Stack()
  for design in designs {
    stack.add(Part { design, begun: by_odo, reached: 10, finished: by_odo })
  }

  stack
}

test "a footing carries its strength exactly, and not one more" {
  stack = finished([:rubble, :stout_wall])
  expect stack.load_on(0) == 5 and stack.spare_at(0) == 2
  expect stack.can_carry(:battlement)
  expect not stack.can_carry(:arcade)
}

test "a frail storey limits a strong footing" {
  stack = finished([:bedrock, :glass_wall, :arcade])
  expect stack.weakest() == 1
  expect stack.can_carry(:timber_roof)
  expect not stack.can_carry(:battlement)
}

test "nothing stands on unfinished work, and reused work carries half" {
  var stack = finished([:bedrock])
  stack.add(Part { design: :arcade, begun: by_odo, reached: 4 })
  expect not stack.can_carry(:timber_roof)

  stack.finish(by_aveline, :alehouse)
  expect stack.can_carry(:stout_wall) and not stack.can_carry(:spire)
  expect stack.parts[1].begun == by_odo and stack.parts[1].finished == by_aveline
}

test "nothing stands on a crown" (design: Design) {
  stack = finished([:bedrock, :stout_wall, :timber_roof])
  expect stack.is_roofed()
  expect design.tier is :footing | :buttress or not stack.can_carry(design)
}

fn Stack.prop_up(edit self) {
  design = @next_buttresses() else panic("there's nothing to buttress")
  @buttress(Part { design, begun: by_aveline, reached: 10, finished: by_aveline })
}

test "each set of buttresses needs one more finished storey, and there are only two" {
  var stack = finished([:bedrock])
  stack.add(Part { design: :arcade, begun: by_odo, reached: 4 })
  expect stack.next_buttresses() is none
  stack.finish(by_aveline, none)
  expect stack.next_buttresses() == :buttresses
  stack.prop_up()
  expect stack.next_buttresses() is none

  var tall = finished([:bedrock, :arcade, :arcade, :arcade, :timber_roof])
  tall.prop_up()
  expect tall.next_buttresses() == :flying_buttresses
  tall.prop_up()
  expect tall.next_buttresses() is none
}

test "a roof is no storey to buttress, and gains no strength" {
  var stack = finished([:bedrock, :arcade, :timber_roof])
  stack.prop_up()
  expect stack.next_buttresses() is none and not stack.can_carry(:timber_roof)
}

test "buttresses add 3 to every support, even a later one, after any halving" {
  var stack = finished([:rubble, :glass_wall])
  stack.prop_up()
  stack.add(Part { design: :rose, begun: by_odo, reached: 4 })
  stack.finish(by_aveline, :dovecote)
  expect [0, 1, 2].map(level => stack.strength_at(level)) == [10, 7, 6]
  expect stack.load_on(0) == 5
}
