// The panel that describes and changes whatever is selected.
import icons { Icon }
import ../matching { Match }
import ../spots { Spot }
import ../state/adopting
import ../state/selection
import ../state/store
import ./arrange_panel { ArrangePanel }
import ./copy_panel { AdditionPanel, CopyPanel }
import ./fields { Fields }
import ./kind_icon { KindIcon }
import ./lookalike_list { describe_differences }

pub view Inspector() {
  <aside class="inspector" aria-label="Inspector" tabindex="-1">
    if selection.span is not none { <ArrangePanel/> }
    if selection.count > 1 {
      <section><p class="muted">"Select a single block to change its words or colors."</p></section>
    } else if selection.spot is some(spot) {
      <OneBlock key={selection.anchor} spot={spot}/>
    } else {
      <Guide/>
    }
    // This can come and go while words are typed, so it's below the fields.
    if adopting.selected is some(found) { <Resemblance found={found}/> }
  </aside>
}

view OneBlock(spot: Spot) {
  block = selection.open_blocks.get(spot.at) else return

  if spot.settings(selection.open_blocks) is some(settings) {
    <section>
      if spot.inner is not none {
        <h2><KindIcon kind={settings.kind}/>"{settings.kind.label} in this copy"</h2>
      }
      <Fields
        settings={settings}
        overridden={spot.overridden(selection.open_blocks)}
        is_own={block.body is :own(_)}
      />
    </section>
  }
  if block.body is :instance(_) {
    <CopyPanel spot={spot}/>
  } else if spot.nearest_copy(selection.open_blocks) is some(at) {
    <AdditionPanel at={at}/>
  }
}

view Resemblance(found: Match) {
  <section class="resemblance">
    <p>
      "This looks like "
      <strong>{store.masters.name_of(found.master)}</strong>
      ". {describe_differences(found.differences)}"
    </p>
    <button on.click={adopting.adopt_selected()}>
      <Icon name={icons.sparkles}/>"Adopt as a copy"
    </button>
  </section>
}

view Guide() {
  <section class="guide">
    <h2>"Nothing is selected"</h2>
    <p><Icon name={icons.mouse_pointer_click}/>"Click any block to change its words or colors."</p>
    <p>
      <Icon name={icons.component}/>
      "Copies of masters have a purple frame. What you change, hide or add in one is an override, and stays in that copy."
    </p>
    <p>
      <Icon name={icons.square_dashed_mouse_pointer}/>
      "Shift-click to select more. Any selection can become a master."
    </p>
  </section>
}
