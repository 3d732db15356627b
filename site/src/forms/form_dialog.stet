// The dialog round each form. It asks before Escape, a stray click, Back or a reload throws any
// typing away, and before a save replaces what another tab has changed.
import router
import widgets/dialog

// A form `is_outdated` once the board no longer has what it was opened with.
pub view FormDialog(
  title: Str,
  is_changed: Bool,
  is_outdated: Bool,
  can_delete: Bool,
  children: view(),
  on.save,
  on.delete,
  on.close,
) {
  task guard_typing {
    run while is_changed

    await router.ask_before_leaving("Discard your changes?")
  }

  action submit() {
    skip if running

    if not is_outdated
        or await dialog.confirm(
          "Replace another tab's change?",
          detail: "This has been changed since you opened the form. To see how, cancel the form and open it again.",
          accept: "Replace it",
          decline: "Keep editing",
          is_destructive: true,
        ) {
      await on.save()
    }
  }

  action dismiss() {
    skip if running

    if not is_changed
        or await dialog.confirm(
          "Discard your changes?",
          accept: "Discard",
          decline: "Keep editing",
          is_destructive: true,
        ) {
      await on.close()
    }
  }

  <dialog.Dialog class="editor" aria-label={title} on.close={dismiss()}>
    <form on.submit={submit()}>
      <h2>{title}</h2>
      children()
      <footer>
        if can_delete {
          <button type="button" class="ghost danger delete" on.click={on.delete()}>"Delete"</button>
        }
        <button type="button" on.click={on.close()}>"Cancel"</button>
        <button class="primary">"Save"</button>
      </footer>
    </form>
  </dialog.Dialog>
}

// What's wrong with a form, in a sentence.
pub data Mistake { message: Text }

pub view MistakeNote(mistake: Mistake?) {
  if mistake is some(it) { <p class="alert danger" role="alert">{it.message}</p> }
}
