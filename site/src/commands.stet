// The keyboard's shortcuts.
import widgets/shortcuts { Command, Keys }
import ./bench
import ./player
import ./rules/kitchen { Move, Stack }
import ./words { move_name }

pub type Action = play | back | forward | add(Move) | remove_last | undo | redo

// Each stack's digit stacks on it, and the letter below that digit unstacks.
table keys_for(move: Move) -> Keys {
  :stack(:one)     => "1"
  :stack(:two)     => "2"
  :stack(:three)   => "3"
  :unstack(:one)   => "q"
  :unstack(:two)   => "w"
  :unstack(:three) => "e"
  :rinse           => "r"
  :rest            => "t"
}

const always_there: List<Command<Action>> = [
  Command { id: :remove_last, label: "Remove the last step", keys: "backspace" },
  Command { id: :undo, label: "Undo", keys: "mod+z" },
  Command { id: :redo, label: "Redo", keys: "mod+shift+z" },
  Command { id: :play, label: "Play or pause", keys: "p" },
  Command { id: :back, label: "Step back", keys: "," },
  Command { id: :forward, label: "Step forward", keys: "." },
]

pub live all = adders(bench.current.layout.stacks()) + always_there

fn adders(stacks: [Stack]) -> List<Command<Action>> {
  moves = stacks.map(stack => Move.stack(stack))
    + stacks.map(stack => Move.unstack(stack))
    + [Move.rinse, Move.rest]
  moves.map(move => Command {
    id: Action.add(move),
    label: "Add {move_name(move)}",
    keys: keys_for(move),
  })
}

pub fn run(chosen: Action) {
  match chosen {
    :play => player.play_or_pause()
    :back => player.step_back()
    :forward => player.step_forward()
    :add(move) => bench.add_step(move)
    :remove_last => bench.remove_step(bench.current.routine.size - 1)
    :undo => bench.undo()
    :redo => bench.redo()
  }
}
