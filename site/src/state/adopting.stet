// The site's lookalikes, and what can be done about them.
import widgets/toasts
import ../left_alone
import ../lookalikes { Lookalike }
import ../matching { Match }
import ./selection
import ./store

pub live found = lookalikes.find(store.site)
pub live left_alone_count = lookalikes.count_left_alone(store.site)

// The lookalike that the selection begins in. This also works in a master's draft.
pub live selected: Match? = match_at_selection()

fn match_at_selection() -> Match? {
  (place, span) = (try selection.place, try selection.span)
  matching.matches_at(store.site, place, store.shelf).first_where(it => it.span.has(span.start))
}

pub fn adopt(chosen: [Lookalike]) {
  current = @found.filter(lookalike => chosen.has(lookalike))
  var next = copy store.site
  lookalikes.adopt(edit next, current)
  if store.save(next) { announce(current.size) }
}

pub fn adopt_selected() {
  (some(place), some(chosen)) = (selection.place, @selected) else return
  var next = copy store.site
  _ = next.adopt(place, chosen.span, chosen.master) else return
  if store.save(next) { announce(1) }
}

fn announce(count: Int) {
  toasts.show(
    "Adopted {count.with_noun("lookalike", "lookalikes")}. Nothing looks different.",
    kind: :success,
  )
}

pub fn leave_alone(lookalike: Lookalike) {
  if not @found.has(lookalike) { return }
  var next = copy store.site
  left_alone.mark_on_page(edit next, lookalike.page, lookalike.found.span)
  store.save(next)
}

pub fn reconsider() {
  var next = copy store.site
  left_alone.reconsider(edit next)
  store.save(next)
}
