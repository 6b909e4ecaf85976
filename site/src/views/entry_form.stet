// The form in which she makes an entry, with the line that says why it wasn't taken.
import ../rules/away { AwayRefusal }
import ../rules/batch { Refusal }
import ../rules/draft { Flaw }
import ../rules/wording

// Only one of these forms is ever open.
const problem_id = "problem"

// Something that a form itself finds wrong, before the rules are asked.
pub data Problem { message: Text }

// `send` makes the entry, or fails. The failure is then shown in words until she alters a field.
pub view EntryForm(
  send: later nonblocking fn() fails Problem | Refusal | AwayRefusal | Flaw,
  accept: Str,
  decline: Str = "Cancel",
  is_destructive: Bool = false,
  on.cancel,
  on.refuse,
  children: view(),
  more_buttons: view(),
  ...form,
) {
  var problem = ""

  fn submit() {
    send() catch failure {
      @problem = match failure {
        Problem(found) => found.message
        Refusal(refusal) => wording.of_refusal(refusal)
        AwayRefusal(refusal) => wording.of_away_refusal(refusal)
        Flaw(flaw) => flaw.message
      }

      on.refuse()
    }
  }

  <form on.submit={submit()} on.input={@problem = ""} ...>
    children()
    if @problem != "" {
      <p id={problem_id} class="problem" role="alert">{@problem}</p>
    }
    <footer>
      more_buttons()
      <button type="button" on.click={on.cancel()}>{decline}</button>
      <button class={if is_destructive { "danger" } else { "primary" }}>
        {accept}
      </button>
    </footer>
  </form>
}

pub fn scroll_to_problem() { Window.scroll_into_view(problem_id) }
