// The notebook as the browser keeps it. A plain slot would write over the whole of a damaged save,
// so this one rescues what it can first.
import storage
import widgets/toasts
import ../rules/notebook { Notebook }
import ../rules/rescue
import ../words/losses

const key = "doormat"

pub helper notebook_slot(on.outside_change) {
  live slot = storage.slot(
    key,
    Notebook(),
    from_text: rescue.read_sound,
    on.outside_change: on.outside_change(),
  )

  // The slot doesn't count a damaged save as an outside change.
  live watch = storage.watch(key, on.outside_change: mend())

  pub live value = @slot.value

  // As the page opens, a damaged save hasn't been mended yet.
  pub fn first_value() -> Notebook { @slot.found else rescued() }

  pub fn change<R: Owned>(make_change: pure fn(edit Notebook) -> R) -> R {
    mend()
    @slot.change(make_change)
  }

  // The slot keeps the text that this replaces, under "doormat.unread".
  fn mend() {
    @slot.read_again()

    // After a failed save the damaged text is still there, but the slot holds what was rescued.
    if not @slot.is_unreadable or @slot.has_failed { return }
    @slot.set(rescued())
    on.outside_change()
  }

  task show_notice {
    restart on @value.notice

    text = copy @value.notice else return
    _ = await toasts.show_with_button(text, "OK", kind: :warning, duration: 0s)
    change(it => it.dismiss_notice(text))
  }
}

fn rescued() -> Notebook {
  var found = rescue.read(Storage.get(:local, key) else return Notebook())
  if losses.notice(found.loss) is some(text) { found.notebook.add_notice(text) }
  found.notebook
}
