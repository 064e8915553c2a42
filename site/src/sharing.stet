// The ways to keep a piece or pass it on. The work is kept in the page's address, so that a reload
// or a link brings it back, and its sound can be saved as a file.
import browser
import router
import worker
import widgets/toasts
import ./address
import ./audio/recording { can_record, max_minutes, record }
import ./bench
import ./link { Work }
import ./player
import ./request

live work = Work { setup: bench.current, tempo: player.tempo, draft: request.draft }

task explain_broken_link {
  if address.is_damaged() {
    toasts.show("That link is damaged, so here’s the usual kitchen.", kind: :warning)
  }
}

// Some browsers refuse a page that keeps changing its address many times a second. So a change is
// written at once, in case of a reload, until a long burst of them has got ahead of this pace.
const write_pace = 400ms
const longest_burst = 20

// When the writes so far would be over, if each had taken its turn at that pace.
var paced_until = Clock.monotonic()

task keep_address {
  restart on @work

  if @work == address.work() { return }
  delay = @paced_until - Clock.monotonic() - write_pace * longest_burst
  if delay > 0s { await sleep(delay) }

  @paced_until = max(@paced_until, Clock.monotonic()) + write_pace
  router.replace("?wash={link.to_code(@work)}")
}

pub action copy_link() {
  skip if running

  url = "{window.location.origin}{window.location.pathname}?wash={link.to_code(@work)}"
  if await Clipboard.write(url) {
    toasts.show(
      "Link copied. It has your melody, stacks, routine, tempo and request.",
      kind: :success,
    )
  } else {
    toasts.show("This browser wouldn’t copy it. The address bar has the same link.", kind: :warning)
  }
}

pub action save_sound() {
  skip if running

  (setup, tempo) = (bench.current, player.tempo)
  if not can_record(setup, tempo) {
    toasts.show(
      "That would run for over {max_minutes} minutes. Raise the tempo, or shorten the routine.",
      kind: :warning,
    )
    return
  }

  if await worker.run(() => record(setup, tempo)) is some(wav) {
    Files.download(File([Uint8Array(wav)], "pan-stacks.wav", type: "audio/wav"))
  } else {
    toasts.show("The recording couldn’t start. Reload the page to try again.", kind: :error)
  }
}
