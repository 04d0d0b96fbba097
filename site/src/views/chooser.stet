import widgets/tabs

pub data Choice { name: Text, detail: Text }

// A list down the side, and a panel for the item that's chosen, which is given its position.
pub view Chooser(title: Str, choices: List<Choice>, panel: view(Int)) {
  var chosen = 0
  live current = min(@chosen, choices.size - 1)

  if choices.is_empty() { return }
  <div class="chooser">
    <tabs.Tabs
      id="chooser"
      aria-label={title}
      is_vertical
      items={List.filled_by(choices.size, at => Int(at))}
      selected={@current}
      on.select={@chosen = value}
    >
      view label(at) {
        choice = choices.get(at) else return
        <span>{choice.name}</span>
        <small>{choice.detail}</small>
      }
    </tabs.Tabs>
    <tabs.Panel id="chooser">panel(@current)</tabs.Panel>
  </div>
}
