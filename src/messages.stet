// The answers to the observer's keys, and when they go away.
import extra/term_ui as ui

// How long each is shown for.
const message_time = 6s

// How soon the end of a save is noticed.
const save_tick = 20ms

pub type Messages {
  // The answer to the last key other than `s`.
  pub readonly notice: Text = "",
  save_answer: SaveAnswer? = none,
}

data SaveAnswer { text: Text, stage: Stage }

// The screen and its clock stand still during a save, and keys that are pressed meanwhile come
// afterward. So an answer only counts as seen once it has been shown for as long as its save took.
type Stage =
  | saving_since(Duration)  // The clock hasn't moved on from this time yet.
  | unseen_after(Duration)  // The save took this long.
  | seen

pub fn Messages.new() -> Messages { Messages {} }

pub fn Messages.notify(edit self, text: Str) { @notice = text }

// `began` is the time before the save. An earlier answer that hasn't been seen stays above it.
pub fn Messages.answer_save(edit self, text: Str, began: Duration) {
  lines: Text = if @unseen_answer() is some(earlier) { "{earlier}\n{text}" } else { text }
  @save_answer = SaveAnswer { text: lines, stage: :saving_since(began) }
  @notice.clear()
}

pub fn Messages.answer(self) -> Str? { (try @save_answer).text[..] }

pub fn Messages.unseen_answer(self) -> Str? {
  if @save_answer?.stage == :seen { none } else { @answer() }
}

// Call this in every pass of the view, since it runs the timers.
pub fn Messages.expire(edit self) {
  if not @notice.is_empty() and has_had_its_time(@notice) { @notice.clear() }

  edit answer = @save_answer else return
  match answer.stage {
    :saving_since(began) => {
      has_ended = ui.every("saving", save_tick) and ui.elapsed() > began
      if has_ended { answer.stage = :unseen_after(ui.elapsed() - began) }
      return
    }
    :unseen_after(length) => if ui.after("unseen", length) { answer.stage = :seen }
    :seen => {}
  }

  if has_had_its_time(answer.text) { @save_answer = none }
}

// The timer is named after the message, so a new one gets its full time.
fn has_had_its_time(message: Str) -> Bool { ui.after(message, message_time) }
