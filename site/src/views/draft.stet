// What the money and date fields share: an entry that she's still typing, and her last mistake.
import widgets/toasts

// `in_use` is the saved value that the field shows. `on.finish` takes her entry, or refuses it. If
// the field goes with a mistake in it, `parting_warning` gives the words to tell her, if any.
pub helper draft<T: Equal + Copy + Owned>(in_use: T, parting_warning: fn(Str) -> Text?, on.finish) {
  pub var unfinished: Text? = none
  pub var mistake: Text? = none

  pub fn set(text: Str) { @unfinished = text }
  pub fn take_unfinished() -> Text? { @unfinished.take() }
  pub fn refuse(text: Str) { @mistake = text }
  pub fn clear_mistake() { @mistake = none }

  // A mistyped entry mustn't hide a value that another tab has set since.
  task forget_mistake {
    restart on in_use

    clear_mistake()
  }

  // The browser reports no change if the page or the field goes while she's typing.
  task finish_on_leaving {
    on_exit(() => leave())
    loop {
      await Window.wait_for(["visibilitychange", "pagehide"])
      on.finish()
    }
  }

  fn leave() {
    on.finish()
    if @mistake is some(text) and parting_warning(text) is some(warning) {
      toasts.show(warning, kind: :warning, duration: 15s)
    }
  }
}
