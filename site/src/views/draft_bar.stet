// Below a master, every page that shows it, drawn as it would be with the draft published.
import ../blocks { MasterId }
import ../impact { Impact }
import ../nesting
import ../state/dialogs
import ../state/drafting
import ../state/screens
import ../state/store
import ./drawing { Thumbnail }

pub view DraftBar(master: MasterId) {
  live has_draft = store.site.has_draft(master)

  <section class="draft-bar" aria-label="Pages that show this master">
    <header>
      <p role="status">
        match drafting.outcome {
          none => <span class="danger">"This draft would contain itself."</span>
          some(outcome) => <Summary outcome={outcome} has_draft={@has_draft}/>
        }
      </p>
      if @has_draft {
        <div class="tools">
          <button class="ghost" on.click={drafting.discard()}>"Discard draft"</button>
          <button class="primary" on.click={dialogs.open(:review(master))}>
            "Review and publish"
          </button>
        </div>
      }
    </header>
    if drafting.outcome is some(outcome) and not outcome.pages.is_empty() {
      <Strip outcome={outcome}/>
    }
  </section>
}

view Summary(outcome: Impact, has_draft: Bool) {
  total = outcome.pages.size.with_noun("page", "pages")
  orphaned = outcome.orphaned.size

  if has_draft {
    <strong>"This draft would change {outcome.changed_pages().size} of {total}."</strong>
  } else {
    <span>"It’s on {total}. Edits are previewed here until you publish them."</span>
  }
  if orphaned > 0 {
    <span class="badge warning">"{orphaned.with_noun("override", "overrides")} at risk"</span>
  }
}

view Strip(outcome: Impact) {
  <ul class="strip">
    for page in outcome.pages {
      // A footer by itself would look the same on every page, so show what's above it too.
      is_at_foot =
        page.first_use > 0 and nesting.outermost_ids(page.after[page.first_use..]).size <= 1
      <li class="tile" class.at-foot={is_at_foot} class.affected={page.is_changed()}>
        <a href={screens.address(:editor(:page(page.id)))} aria-label="Open {page.title}">
          <Thumbnail
            pieces={if is_at_foot { page.after[..] } else { page.after[page.first_use..] }}
          />
          <small>{page.title}</small>
        </a>
      </li>
    }
  </ul>
}
