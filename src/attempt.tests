import ./net { Direction }
import ./catalog

// Makes each choice a move, a restart or an undo.
fn wander(start: Game, choices: [u8]) -> Attempt {
  var attempt = Attempt.new(start)
  for choice in choices {
    direction = Direction.all[choice / 8 % 4]
    match choice % 8 {
      0 => attempt.restart()
      1 => attempt.undo()
      2 | 3 => attempt.play(Move { action: :gnaw, direction }) catch _ {}
      else => attempt.play(Move { action: :run, direction }) catch _ {}
    }
  }

  attempt
}

test "retracing a try's steps gives the same try, with all that undo can take back" (
  lesson: u8,
  choices: List<u8>,
) {
  var played = wander(catalog.level(lesson % 6 + 1).puzzle.start, choices)
  played.scene = played.scene.at_rest()
  expect Attempt.retrace(played.start, played.steps) == played
}

test "steps that the rules don't allow can't be retraced" {
  right = Step.move(Move { action: :run, direction: :right })
  gnaw = Step.move(Move { action: :gnaw, direction: :right })
  forbidden: List<List<Step>> = [
    [right, right, right, right],  // off the end of the net
    [right, gnaw],                 // with too little time
    [gnaw, right],                 // after the win
    [:restart],                    // at the start
    [right, :restart, :restart],
  ]
  expect Attempt.retrace(catalog.level(1).puzzle.start, each(forbidden)) is none
}
