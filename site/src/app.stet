// One More Table Leaf: carry a table that keeps growing through a crooked house.
import icons { Icon }
import site
import worker
import widgets/dialog
import widgets/shortcuts
import widgets/tooltips
import ./background
import ./book_dialog { BookDialog }
import ./bookkeeper
import ./controls
import ./doorbell
import ./game
import ./keeper
import ./meal { Meal }
import ./panel { Announcement, Help, Progress, Score }
import ./sounds
import ./stage { Stage }
import ./steering

const config = site.Config { base: "./" }

// The device's date can be set back at any moment, so nothing is timed by it.
claim never uses Clock.now

// The kept evening and the book are each written in one place, which says what it may write.
claim never uses Storage.set except [keeper.store, bookkeeper.enter]

// The request for a worker's script may never be answered, and only these allow for that.
claim never uses worker.Workers except [background.run, background.wake_worker]

with sounds.Speaker = sounds.WebAudio {}, doorbell.Timing = doorbell.Brisk {}

type Action = back_up

const commands = [
  shortcuts.Command { id: Action.back_up, label: "Back up a meter", keys: "backspace" },
]

view Page() {
  var listener = shortcuts.Listener()

  fn press_key(event: KeyEvent) {
    if game.evening.phase == :dining or bookkeeper.is_open { return }
    steering.press_key(event)

    // A key that's held goes on repeating, and that isn't a new press.
    if @listener.press(event, commands) == :back_up and not event.repeat { controls.back_up() }
  }

  <main class="game light" on.keydown={press_key(event)} on.keyup={steering.release_key(event)}>
    <header>
      <h1>"One More Table Leaf"</h1>
      <p class="address">"{game.home.number} Crooked Lane"</p>
      <button
        class="icon small"
        aria-label={if sounds.is_on { "Mute" } else { "Unmute" }}
        on.click={sounds.toggle()}
      >
        <Icon name={if sounds.is_on { icons.volume_2 } else { icons.volume_x }}/>
      </button>
      <button class="open-book small" on.click={controls.open_book()}>
        <Icon name={icons.book_open}/>"Book of houses"
      </button>
      match keeper.opening {
        :resumed(_, _) => <p class="news" role="status">"Your last evening was resumed."</p>
        :lost => <p class="news" role="status">"Your last evening couldn’t be brought back."</p>
        :afresh => {}
      }
    </header>
    if game.evening.phase == :dining {
      <Meal key={game.evening_number}/>
    } else {
      <Stage/>
      <div class="panel"><Announcement/><Score/><Progress/><Help/></div>
    }
    if bookkeeper.is_open { <BookDialog/> }
    <dialog.ConfirmDialog/>
    <tooltips.Tooltips/>
  </main>
}
