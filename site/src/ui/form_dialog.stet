// The dialog that every form is in, and the simplest of those forms.
import widgets/dialog
import ../rules/names { Name }

// `save` returns why it was refused, if it was. The dialog then shows that and stays open, and
// otherwise it sends `on.saved` and `on.close`. A click outside doesn't close it, since that would
// lose what's been typed.
pub view FormDialog(
  title: Str,
  accept: Str,
  save: later nonblocking fn() -> Text?,
  children: view(),
  on.saved,
  on.close,
  is_wide: Bool = false,
  can_accept: Bool = true,
) {
  var problem: Text? = none

  fn submit() {
    @problem = save()
    if @problem is not none { return }
    on.saved()
    on.close()
  }

  <dialog.AlertDialog
    aria-label={title}
    class="form-dialog"
    class.is-wide={is_wide}
    on.close={on.close()}
  >
    <form on.submit={submit()}>
      <h2>{title}</h2>
      children()
      <footer>
        if @problem is some(message) { <p class="alert danger" role="alert">{message}</p> }
        <button type="button" on.click={on.close()}>"Cancel"</button>
        <button class="primary" disabled={not can_accept}>{accept}</button>
      </footer>
    </form>
  </dialog.AlertDialog>
}

pub const name_rule = "Give it a name of 1 to {names.longest_name} characters."

// A form that only asks for a name.
pub view NameDialog(
  title: Str,
  accept: Str,
  initial: Str,
  save: later nonblocking fn(Name) -> Text?,
  on.saved,
  on.close,
) {
  var typed: Text = initial

  fn save_typed() -> Text? { save(names.read(@typed) else return name_rule) }

  <FormDialog
    title={title}
    accept={accept}
    save={save_typed}
    on.saved={on.saved()}
    on.close={on.close()}
  >
    <label>"Name" <input autofocus value={edit @typed}/></label>
  </FormDialog>
}
