// The dialog that every form is in, and the simplest of those forms.
import widgets/dialog
import ../rules/names { Name }

// A click outside doesn't close it, since that would lose what's been typed.
pub view FormDialog(
  title: Str,
  accept: Str,
  problem: Text?,
  children: view(),
  on.submit,
  on.close,
  is_wide: Bool = false,
  can_accept: Bool = true,
) {
  <dialog.AlertDialog
    aria-label={title}
    class="form-dialog"
    class.is-wide={is_wide}
    on.close={on.close()}
  >
    <form on.submit={on.submit()}>
      <h2>{title}</h2>
      children()
      <footer>
        if problem is some(message) { <p class="alert danger" role="alert">{message}</p> }
        <button type="button" on.click={on.close()}>"Cancel"</button>
        <button class="primary" disabled={not can_accept}>{accept}</button>
      </footer>
    </form>
  </dialog.AlertDialog>
}

pub const name_rule = "Give it a name of 1 to {names.longest_name} characters."

// The caller saves the name, and then closes the dialog or gives it a `problem`.
pub view NameDialog(
  title: Str,
  accept: Str,
  initial: Str,
  problem: Text?,
  on.submit: Name,
  on.close,
) {
  var typed: Text = initial
  var is_invalid = false

  fn submit() {
    name = names.read(@typed)
    @is_invalid = name is none
    on.submit(name else return)
  }

  <FormDialog
    title={title}
    accept={accept}
    problem={if @is_invalid { name_rule } else { problem }}
    on.submit={submit()}
    on.close={on.close()}
  >
    <label>"Name" <input autofocus value={edit @typed}/></label>
  </FormDialog>
}
