// The editor for the melody that comes through the hatch, and for the size of the stacks.
import icons
import ../bench
import ../player
import ../rules/kitchen { Layout, max_height, max_pans, max_stacks }
import ../rules/notes { Note }
import ../scores
import ../songs { songs }
import ./parts { IconButton }

live melody = bench.current.melody
live layout = bench.current.layout
live song_title = songs.first_where(song => song.melody == @melody)?.title else ""

fn choose_song(title: Str) {
  if songs.first_where(song => song.title == title) is some(song) {
    bench.start_again_with_melody(song.melody)
  }
}

fn tune_pan(pan: Int, note: Note) {
  bench.carry_on_with_note(pan, note)
  player.ring(note)
}

// A new pan starts with the same note as the last.
fn set_pan_count(count: Int) {
  bench.start_again_with_melody(List.filled_by(count, i => @melody[min(i, @melody.size - 1)]))
}

pub view MelodyPanel() {
  <section class="panel" aria-label="Melody">
    <header>
      <h2>"Melody"</h2>
      <p>"at the hatch"</p>
      <select aria-label="Song" value={@song_title} on.change={choose_song(value)}>
        if @song_title.is_empty() {
          <option value="">
            if scores.ticket is none { "Your own" } else { "From the chef" }
          </option>
        }
        for song in songs key song.title { <option value={song.title}>{song.title}</option> }
      </select>
    </header>
    <div class="roll">
      for pan, note in @melody key pan { <Tuner pan={pan} note={note}/> }
    </div>
    <div class="counters">
      <Counter
        title="Pans"
        fewer="Remove a pan"
        more="Add a pan"
        count={@melody.size}
        most={max_pans}
        on.set={set_pan_count(value)}
      />
      <Counter
        title="Stacks"
        fewer="Remove a stack"
        more="Add a stack"
        count={@layout.stack_count}
        most={max_stacks}
        on.set={bench.carry_on_with_layout(Layout { ..@layout, stack_count: value })}
      />
      <Counter
        title="Height"
        fewer="Lower the stacks"
        more="Raise the stacks"
        count={@layout.height}
        most={max_height}
        on.set={bench.carry_on_with_layout(Layout { ..@layout, height: value })}
      />
    </div>
  </section>
}

// One pan's column of notes. They're radio buttons, so the arrow keys tune it.
view Tuner(pan: Int, note: Note) {
  <div class="tuner" role="radiogroup" aria-label="Pan {pan + 1}">
    for choice in Note.all.reversed() {
      <label class="cell note-{choice.name}">
        <input
          type="radio"
          name="pan-{pan}"
          aria-label="Pan {pan + 1}: {choice.label}"
          checked={choice == note}
          on.change={tune_pan(pan, choice)}
        />
        <span aria-hidden="true">{choice.label}</span>
      </label>
    }
  </div>
}

view Counter(title: Str, fewer: Str, more: Str, count: Int, most: Int, on.set: Int) {
  <div class="counter" role="group" aria-label={title}>
    <small>{title}</small>
    <IconButton
      label={fewer}
      icon={icons.minus}
      disabled={count <= 1}
      on.click={on.set(count - 1)}
    />
    <output>{count}</output>
    <IconButton
      label={more}
      icon={icons.plus}
      disabled={count >= most}
      on.click={on.set(count + 1)}
    />
  </div>
}
