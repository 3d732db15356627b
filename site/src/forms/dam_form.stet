// Adds a dam, or renames or deletes one.
import router
import unicode
import widgets/dialog
import ../changes
import ../office
import ../rules/dam { Id }
import ../rules/portfolio { unsaved }
import ./form_dialog { FormDialog, Mistake, MistakeNote }

pub view DamForm(id: Id = unsaved, name: Str = "", about: Str = "", on.close) {
  var new_name: Text = name
  var new_about: Text = about
  var mistake: Mistake? = none

  fn save() {
    (title, words) = (Text(unicode.trim(@new_name)), Text(unicode.trim(@new_about)))
    if title.is_empty() {
      @mistake = Mistake { message: "Give the dam a name." }
    } else if changes.save_dam(id, title, words) {
      if id == unsaved and office.portfolio.dams.last() is some(added) {
        router.push("/dams/{added.id}")
      }

      on.close()
    }
  }

  action delete() {
    skip if running

    detail = "Its estimates and its repairs will go with it."
    if await dialog.confirm(
      "Delete {name}?",
      detail: detail,
      accept: "Delete the dam",
      is_destructive: true,
    ) {
      router.replace("/dams")
      changes.remove_dam(id, name)
    }
  }

  <FormDialog
    title={if id == unsaved { "Add a dam" } else { "Edit the dam" }}
    is_changed={@new_name != name or @new_about != about}
    is_outdated={office.portfolio.dam(id) is some(now) and (now.name != name or now.about != about)}
    can_delete={id != unsaved}
    on.save={save()}
    on.delete={delete()}
    on.close={on.close()}
  >
    <label>"Name" <input autofocus value={edit @new_name}/></label>
    <label>
      "Description"
      <input placeholder="Its kind, its age and what lies below it" value={edit @new_about}/>
    </label>
    <MistakeNote mistake={@mistake}/>
  </FormDialog>
}
