// The screen that sets each lookalike beside the master that it resembles.
import icons { Icon }
import ../blocks { Id, Piece, pieces_of }
import ../changes { Change }
import ../lookalikes { Lookalike }
import ../state/adopting
import ../state/screens
import ../state/store
import ../visibility
import ./drawing { Drawing }

pub view LookalikeList() {
  <main class="overview" tabindex="-1">
    <header>
      <hgroup>
        <h1>"Lookalikes"</h1>
        <p>
          "These were built by hand. Adopting one links it to its master, and leaves it looking just as it does."
        </p>
      </hgroup>
      <div class="tools">
        if adopting.left_alone_count > 0 {
          <button class="ghost" on.click={adopting.reconsider()}>
            "Show {adopting.left_alone_count} left alone"
          </button>
        }
        if adopting.found.size > 1 {
          <button class="primary" on.click={adopting.adopt(adopting.found)}>
            "Adopt all {adopting.found.size}"
          </button>
        }
      </div>
    </header>
    if adopting.found.is_empty() {
      <p class="empty">
        <Icon name={icons.sparkles}/>
        "There are no lookalikes to adopt. Making a new master may turn some up."
      </p>
    }
    <div class="lookalikes">
      for lookalike in adopting.found key (lookalike.page, lookalike.first) {
        <Comparison lookalike={lookalike}/>
      }
    </div>
  </main>
}

view Comparison(lookalike: Lookalike) {
  page = store.site.page(lookalike.page) else return
  found = lookalike.found
  name = store.masters.name_of(found.master)
  model = visibility.shown(pieces_of(store.shelf, found.master))

  <article>
    <header>
      <div>
        <h2>"{name} on " <a href={screens.address(:editor(:page(page.id)))}>{page.title}</a></h2>
        <small class="muted">{describe_differences(found.differences)}</small>
      </div>
      <div class="tools">
        <button class="ghost" on.click={adopting.leave_alone(lookalike)}>"Leave alone"</button>
        <button on.click={adopting.adopt([lookalike])}>"Adopt"</button>
      </div>
    </header>
    <div class="pair">
      <figure>
        <figcaption>"Built by hand"</figcaption>
        <Drawing pieces={found.pieces} marks={mark_differences(found.pieces, model)}/>
      </figure>
      <figure><figcaption>"The master"</figcaption><Drawing pieces={model}/></figure>
    </div>
  </article>
}

pub fn describe_differences(count: Int) -> Text {
  if count == 0 { return "It’s an exact match." }
  count.with_noun("difference is kept as an override.", "differences are kept as overrides.")
}

fn mark_differences(pieces: [Piece], model: [Piece]) -> Map<Id, Change> {
  var marks = Map<Id, Change>()
  for at, piece in pieces {
    if model.get(at)?.content != piece.content { marks[piece.id] = :changed }
  }

  marks
}
