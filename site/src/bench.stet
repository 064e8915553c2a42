// The setup that the player is working on.
import ./rules/kitchen { Layout }
import ./rules/setup { Setup }

const opening = Setup {
  melody: [:c, :d, :e, :g, :a, :g, :a, :high_c, :high_d, :high_e],
  layout: Layout { stack_count: 2, height: 4 },
  routine: [
    :stack(:one), :stack(:one), :rinse, :stack(:two), :rinse, :rest,
    :unstack(:one), :rinse, :unstack(:two), :rinse, :unstack(:one), :rinse,
  ],
}

pub var current = opening
pub live washed = @current.cycle()
pub live tune = @current.tune()
