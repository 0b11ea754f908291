// The page's notices. A toast would cover the log or a report, so they all come through here, and
// stand aside until those are closed.
import widgets/toasts
import ./dialogs
import ./track { most_drop, spacing }

pub table Topic | kind: toasts.Kind | duration: Duration {
  shelf         | :info             | 7s
  trial         | :info             | 10s
  failed_trial  | :error            | 5s
  no_room       | :info             | 5s
  late_undo     | :info             | 5s
}

live must_stand_aside = dialogs.is_log_open or dialogs.opened_report is not none

// It takes the place of any earlier notice on its topic. Only a toast that has a button can be
// taken down, so this one has an empty button, which style.css hides.
pub action say(topic: Topic, words: Text) {
  restart if running for topic

  _ = await offer(topic, words, "")
}

pub fn say_no_room() {
  say(
    :no_room,
    "There's no room. Obstacles stand {spacing} mm apart, and ledges share {most_drop} mm of drop.",
  )
}

// Waits until the notice has had its time or been dismissed. Returns true if its button was
// pressed.
pub fn offer(topic: Topic, words: Str, button: Str) -> Bool {
  loop {
    await until not @must_stand_aside
    answer: Bool? = await race(
      () => some(
        await toasts.show_with_button(words, button, kind: topic.kind, duration: topic.duration)
      ),
      () => {
        await until @must_stand_aside
        none
      },
    )

    if answer is some(is_pressed) { return is_pressed }
  }
}
