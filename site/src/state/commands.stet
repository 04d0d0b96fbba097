// What the keyboard shortcuts and the command palette can do.
import widgets/shortcuts { Command }
import ../outlines { Direction }
import ../website { Place }
import ./arranging
import ./clipboard
import ./dialogs
import ./screens { Screen }
import ./selection
import ./sharing
import ./store
import ./styling

pub type Action =
  | search
  | undo
  | redo
  | deselect
  | extend
  | step(Direction)
  | cut
  | copy_selection
  | paste
  | duplicate
  | delete
  | toggle_hidden
  | make_master
  | detach
  | go_to(Screen)

pub live available = general() + for_selection() + for_clipboard() + destinations()

pub live searchable = @available.filter(it => it.id != :search and it.keys != "backspace")

fn general() -> List<Command<Action>> {
  [
    Command { id: :search, label: "Search", keys: "mod+k" },
    Command { id: :undo, label: "Undo", keys: "mod+z" },
    Command { id: :redo, label: "Redo", keys: "mod+shift+z" },
  ]
}

fn for_selection() -> List<Command<Action>> {
  if selection.span is none { return [] }
  var listed: List<Command<Action>> = [
    Command { id: :make_master, label: "Make master" },
    Command { id: :extend, label: "Select the next block too", keys: "mod+e" },
    Command { id: :step(:up), label: "Move earlier", keys: "alt+up" },
    Command { id: :step(:down), label: "Move later", keys: "alt+down" },
    Command { id: :cut, label: "Cut", keys: "mod+x" },
    Command { id: :copy_selection, label: "Copy", keys: "mod+c" },
    Command { id: :duplicate, label: "Duplicate", keys: "mod+d" },
    Command { id: :delete, label: "Delete", keys: "delete" },
    Command { id: :delete, label: "Delete", keys: "backspace" },
    Command { id: :toggle_hidden, label: if selection.is_hidden { "Show" } else { "Hide" } },
    Command { id: :deselect, label: "Select nothing", keys: "escape" },
  ]

  if selection.is_one_copy { listed.push(Command { id: :detach, label: "Detach" }) }
  listed
}

fn for_clipboard() -> List<Command<Action>> {
  if clipboard.can_paste { [Command { id: :paste, label: "Paste", keys: "mod+v" }] } else { [] }
}

fn destinations() -> List<Command<Action>> {
  store.site.pages.map(page => opening(:page(page.id), "Page: {page.title}"))
    + store.masters.by_name().map(master => opening(:master(master.id), "Master: {master.name}"))
}

fn opening(place: Place, label: Str) -> Command<Action> {
  Command { id: :go_to(:editor(place)), label }
}

pub fn run(chosen: Action) {
  match chosen {
    :search => dialogs.open(:search)
    :undo => store.go_back()
    :redo => store.go_forward()
    :deselect => selection.clear()
    :extend => selection.extend()
    :step(direction) => arranging.step(direction)
    :cut => clipboard.cut()
    :copy_selection => clipboard.copy_selection()
    :paste => clipboard.paste()
    :duplicate => arranging.duplicate()
    :delete => arranging.delete()
    :toggle_hidden => styling.toggle_hidden()
    :make_master => dialogs.open(:make_master)
    :detach => sharing.detach()
    :go_to(screen) => screens.show(screen)
  }
}
