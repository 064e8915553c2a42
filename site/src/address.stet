// What the page starts with. This imports none of the page's state, so that all of it can ask.
import router
import ./link { Work }
import ./rules/kitchen { Layout }
import ./rules/setup { Setup }
import ./songs { songs }

const opening = Setup {
  melody: songs[0].melody,
  layout: Layout { stack_count: 2, height: 4 },
  routine: [
    :stack(:one), :stack(:one), :rinse, :stack(:two), :rinse, :rest,
    :unstack(:one), :rinse, :unstack(:two), :rinse, :unstack(:one), :rinse,
  ],
}

fn linked() -> Work? { link.from_code(try router.query("wash")) }

pub fn is_damaged() -> Bool { router.query("wash") is not none and linked() is none }

// What's in the address, or else the usual kitchen.
pub fn work() -> Work { linked() else Work(opening) }
