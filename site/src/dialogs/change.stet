// The dialog through which a change is made: its fields, beside a preview of what it would cause.
import unicode
import widgets/dialog
import widgets/toasts
import ../rules/catalog { Catalog, Change }
import ../rules/exception { Reason }
import ../rules/impact { Impact }
import ../rules/night { PlannedDate }
import ../rules/reach { Focus }
import ../store
import ./preview { Preview }

// What the fields add up to. `tentative` changes are previewed, but can't be saved yet.
pub type Proposal =
  | incomplete(hint: Text)
  | tentative(changes: List<Change>, hint: Text)
  | ready(changes: List<Change>)

// For changes that need a reason. It has no bearing on the preview, so until one is `typed`,
// they're previewed with a stand-in, which can't be saved.
pub fn with_reason(typed: Str, propose: fn(Reason) -> Proposal) -> Proposal {
  if Reason.of(unicode.trim(typed)) is some(reason) { return propose(reason) }
  match propose("None yet") {
    :ready(changes) => :tentative(changes, "Give a reason.")
    other => other
  }
}

type Outcome = blocked(reason: Text) | foreseen(Impact)

// `accept` is the button's label, and `done` is what the page says afterwards. The preview
// finds the dates in the changes by itself, so `chosen` is only for one that they don't hold.
pub view ChangeDialog(
  title: Str,
  proposal: Proposal,
  accept: Str,
  done: Str,
  chosen: PlannedDate? = none,
  is_tall: Bool = false,
  closes_on_escape: Bool = true,
  children: view(),
  on.close,
  on.escape,
) {
  var seen = copy store.catalog

  live outcome = foresee(proposal, @seen, chosen)

  fn submit() {
    :ready(changes) = proposal else return
    store.commit(changes, @seen) catch refusal { return toasts.show(refusal.message, kind: :error) }
    toasts.show(done, kind: :success)
    on.close()
  }

  <dialog.AlertDialog
    class="change"
    aria-label={title}
    on.close={if closes_on_escape { on.close() } else { on.escape() }}
  >
    <form class.tall={is_tall} on.submit={submit()}>
      <div class="fields">
        <h2>{title}</h2>
        children()
      </div>
      <aside aria-label="Preview">
        <h3>"Preview"</h3>
        match @outcome {
          :blocked(reason) => <p class="blocked" role="status">{reason}</p>
          :foreseen(effect) => <Preview effect={effect}/>
        }
      </aside>
      <footer>
        <p class="gist">{gist(@outcome)}</p>
        if proposal is :tentative(_, hint) and @outcome is :foreseen(_) {
          <p class="wanting">{hint}</p>
        }
        <button type="button" on.click={on.close()}>"Cancel"</button>
        <button class="primary" disabled={@outcome is :blocked(_) or proposal is :tentative(_, _)}>
          {accept}
        </button>
      </footer>
    </form>
  </dialog.AlertDialog>
}

fn foresee(proposal: Proposal, seen: Catalog, chosen: PlannedDate?) -> Outcome {
  focus = Focus { coming: store.coming_year, shown: store.year, chosen }
  match proposal {
    :incomplete(hint) => :blocked(hint)
    :ready(changes) | :tentative(changes, _) => Outcome.foreseen(
      impact.preview(store.catalog, changes, seen, focus)
    ) catch refusal {
      :blocked(refusal.message)
    }
  }
}

// On a phone the preview may be out of sight, so its verdict is repeated beside the buttons.
fn gist(outcome: Outcome) -> Text {
  match outcome {
    :blocked(reason) => reason
    :foreseen(effect) => preview.gist(effect)
  }
}
