import unicode
import widgets/dialog

// Asks for a name that's neither blank nor one of `taken`, unless it's the one that it began with.
pub view NameDialog(
  title: Str,
  accept: Str,
  hint: Str = "",
  initial: Str = "",
  taken: [Text] = [],
  on.accept: Text,
  on.close,
) {
  var typed: Text = initial
  live name: Text = unicode.trim(@typed)
  live is_taken =
    taken.any(other => other != initial and unicode.name_key(other) == unicode.name_key(@name))

  <dialog.Dialog aria-label={title} on.close={on.close()}>
    <h2>{title}</h2>
    <form
      on.submit={
        on.accept(@name)
        on.close()
      }
    >
      if hint != "" { <p class="muted">{hint}</p> }
      <label>"Name" <input autofocus autocomplete="off" value={edit @typed}/></label>
      if @is_taken {
        <p class="danger" role="alert">"That name is already in use."</p>
      }
      <footer>
        <button type="button" on.click={on.close()}>"Cancel"</button>
        <button class="primary" disabled={@name == "" or @is_taken}>{accept}</button>
      </footer>
    </form>
  </dialog.Dialog>
}
