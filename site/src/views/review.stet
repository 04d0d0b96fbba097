// The last look at a draft: each affected page before and after, and what would be lost.
import widgets/dialog
import ../blocks { MasterId }
import ../changes { Change }
import ../impact { Impact, PageImpact }
import ../orphans { Orphan }
import ../state/dialogs
import ../state/drafting
import ../state/store
import ./chooser { Choice, Chooser }
import ./drawing { Drawing }
import ./orphan_list { OrphanList }

pub view Review(master: MasterId) {
  <dialog.Dialog class="workbench" aria-label="Review the draft" on.close={dialogs.close()}>
    match drafting.outcome {
      some(outcome) => <Findings master={master} outcome={outcome}/>
      none => <Loop master={master}/>
    }
  </dialog.Dialog>
}

view Findings(master: MasterId, outcome: Impact) {
  // Keeping the list, and not a yes or no, means that a tick doesn't carry over to new orphans.
  var accepted = List<Orphan>()
  live is_accepted = outcome.orphaned.all(orphan => @accepted.has(orphan))
  live orphaned = outcome.orphaned.size

  <header>
    <h2>"Publish {store.masters.name_of(master)}?"</h2>
    <p class="muted">{summarize(outcome)}</p>
  </header>
  <div class="workbench-body">
    if @orphaned > 0 {
      <OrphanList master={master} orphaned={outcome.orphaned}/>
    }
    <ChangedPages pages={outcome.changed_pages()}/>
  </div>
  <footer>
    if @orphaned > 0 {
      <label>
        <input
          type="checkbox"
          checked={@is_accepted}
          on.change={@accepted = if checked { outcome.orphaned } else { [] }}
        />
        "Discard {@orphaned.with_noun("orphaned override", "orphaned overrides")}"
      </label>
    } else {
      <span class="status success">"Every override is kept."</span>
    }
    <div class="tools">
      <button autofocus on.click={dialogs.close()}>"Keep editing"</button>
      <button class="primary" disabled={not @is_accepted} on.click={drafting.publish(@accepted)}>
        "Publish"
      </button>
    </div>
  </footer>
}

fn summarize(outcome: Impact) -> Text {
  changed = outcome.changed_pages().size
  unchanged = outcome.pages.size - changed
  var summary = "{changed.with_noun("page changes", "pages change")}."
  if unchanged > 0 {
    summary.add(" {unchanged} more with a copy will look the same.")
  }

  if not outcome.masters.is_empty() {
    summary.add(" It also changes inside {outcome.masters.join(", ")}.")
  }

  summary
}

view ChangedPages(pages: List<PageImpact>) {
  choices =
    pages.map(page => Choice { name: page.title, detail: changes.describe(page.differences) })

  <Chooser title="Affected pages" choices={choices}>
    view panel(at) {
      if pages.get(at) is some(page) { <BeforeAndAfter page={page}/> }
    }
  </Chooser>
}

view BeforeAndAfter(page: PageImpact) {
  var is_whole = false

  <div class="legend">
    for change in Change.all { <span data-change={change.name}>{change.name}</span> }
    <label><input type="checkbox" role="switch" checked={edit @is_whole}/>"Whole page"</label>
  </div>
  <div class="pair">
    for (caption, pieces, other) in [
      ("Now", page.before, page.after),
      ("After publishing", page.after, page.before),
    ]
        key caption {
      <figure>
        <figcaption>{caption}</figcaption>
        <Drawing
          pieces={if @is_whole { pieces } else { changes.excerpt(pieces, other, page.differences) }}
          marks={page.differences}
        />
        // A drawing doesn't show where its links lead.
        for piece in changes.unshared_links(pieces, other) {
          <p class="link-note">"“{piece.content.summary()}” links to {piece.content.link}"</p>
        }
      </figure>
    }
  </div>
}

// A draft can come to this if a master that it holds is later published with this one inside.
view Loop(master: MasterId) {
  name = store.masters.name_of(master)
  routes = store.site.blocks_at(:master(master))
    .filter_map(block => store.masters.route(try block.master(), master))
  names = (routes.first() else return).map(id => store.masters.name_of(id))

  <header><h2>"{name} can’t be published"</h2></header>
  <div class="workbench-body">
    <p class="alert danger">
      "It would contain itself: {name} › {names.join(" › ")}. Remove the copy of {names[0]} from the draft."
    </p>
  </div>
  <footer><button on.click={dialogs.close()}>"Keep editing"</button></footer>
}
