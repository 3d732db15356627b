// Adds a dam, or renames or deletes one.
import router
import unicode
import ../changes
import ../office
import ../rules/dam { Dam }
import ../rules/portfolio { unsaved }
import ./form_dialog { FormDialog, Mistake, MistakeNote }

pub const new_dam = Dam { id: unsaved, name: "", about: "", modes: [], repairs: [] }

pub view DamForm(dam: Dam, on.close) {
  var new_name: Text = dam.name
  var new_about: Text = dam.about
  var mistake: Mistake? = none
  live latest = office.portfolio.latest(dam) else dam

  fn save() {
    (title, words) = (Text(unicode.trim(@new_name)), Text(unicode.trim(@new_about)))
    if title.is_empty() {
      @mistake = Mistake { message: "Give the dam a name." }
    } else if changes.save_dam(dam.identity(), title, words) {
      if dam.id == unsaved and office.portfolio.dams.last() is some(added) {
        router.push("/dams/{added.id}")
      }

      on.close()
    }
  }

  <FormDialog
    title={if dam.id == unsaved { "Add a dam" } else { "Edit the dam" }}
    is_changed={@new_name != dam.name or @new_about != dam.about}
    is_outdated={@latest.name != dam.name or @latest.about != dam.about}
    can_delete={dam.id != unsaved}
    on.save={save()}
    on.delete={if await changes.delete(dam, :whole) { router.replace("/dams") }}
    on.close={on.close()}
  >
    <label>"Name" <input autofocus value={edit @new_name}/></label>
    <label>
      "Description"
      <input placeholder="Its kind, its age and what lies below it" value={edit @new_about}/>
    </label>
    <MistakeNote mistake={@mistake}/>
  </FormDialog>
}
