// The inspector's fields for the words, colors, link and visibility of one block.
import icons { Icon }
import text_search
import widgets/combobox
import ../content { Content, Field, Kind, Paint, Patch }
import ../dead_links
import ../state/selection
import ../state/store
import ../state/styling

const swatches = [
  ("Forest", "#1f3d2f"), ("Navy", "#24407a"), ("Plum", "#6b2d5c"), ("Clay", "#b8502e"),
  ("Butter", "#fae5a6"), ("Sage", "#dce9d4"), ("Blush", "#f8dcd0"), ("White", "#ffffff"),
]

const emojis = ["🌿", "🌵", "🌸", "🌻", "🍋", "🎁", "🏡", "🚀"]

pub view Fields(settings: Content, overridden: [Field], is_own: Bool) {
  <div class="fields" on.focusout={store.end_burst()}>
    if is_own { <KindField kind={settings.kind}/> }
    if settings.kind.has_words() {
      <Labeled field={:words} overridden={overridden}><WordsField settings={settings}/></Labeled>
    }
    if settings.kind != :picture {
      <Labeled field={:ink} overridden={overridden}>
        <PaintField field={:ink} paint={settings.ink}/>
      </Labeled>
    }
    <Labeled field={:fill} overridden={overridden}>
      <PaintField field={:fill} paint={settings.fill}/>
    </Labeled>
    if settings.kind.can_link() {
      <Labeled field={:link} overridden={overridden}><LinkField link={settings.link}/></Labeled>
    }
    <Labeled field={:visibility} overridden={overridden}>
      <label>
        <input
          type="checkbox"
          role="switch"
          checked={selection.is_hidden}
          on.change={styling.set_hidden(checked)}
        />
        "Hidden"
      </label>
    </Labeled>
  </div>
}

view Labeled(field: Field, overridden: [Field], children: view()) {
  <div class="setting" class.overridden={overridden.has(field)}>
    <div class="setting-name">
      {field.label}
      if overridden.has(field) {
        <span class="override-mark">"Overridden"</span>
        <button
          class="link"
          aria-label="Reset {field.label.lower_ascii()}"
          on.click={styling.reset(field)}
        >
          "Reset"
        </button>
      }
    </div>
    children()
  </div>
}

view KindField(kind: Kind) {
  choices = Kind.all.filter(other => other.role == kind.role)

  if choices.size > 1 {
    <label>
      "Style"
      <select value={kind} on.change={styling.set_kind(value)}>
        for choice in choices { <option value={choice.name}>{choice.label}</option> }
      </select>
    </label>
  }
}

view WordsField(settings: Content) {
  <textarea
    id="words"
    aria-label="Words"
    rows="1"
    value={settings.words}
    on.input={styling.adjust(Patch { words: value })}
  ></textarea>
  if settings.kind == :picture {
    <div class="swatches">
      for emoji in emojis {
        <button class="plain emoji" on.click={styling.restyle(Patch { words: emoji })}>
          {emoji}
        </button>
      }
    </div>
  }
}

view PaintField(field: Field, paint: Paint) {
  <div class="swatches">
    <button
      class="plain swatch"
      aria-label="{field.label}: Automatic"
      data-tip="Automatic"
      aria-pressed={paint == :auto}
      on.click={styling.restyle(painting(field, :auto))}
    >
      <Icon name={icons.slash}/>
    </button>
    for (name, code) in swatches key name {
      choice = Paint.read(code)
      <button
        class="plain swatch"
        aria-label="{field.label}: {name}"
        data-tip={name}
        aria-pressed={paint == choice}
        style.background-color={choice.color()}
        on.click={styling.restyle(painting(field, choice))}
      ></button>
    }
    <input
      type="color"
      aria-label="{field.label}: Any color"
      data-tip="Any color"
      value={if paint.color() is some(color) { "{color}" } else { "#ffffff" }}
      on.input={styling.adjust(painting(field, Paint.read(value)))}
    />
  </div>
}

fn painting(field: Field, paint: Paint) -> Patch {
  if field == :ink { Patch { ink: paint } } else { Patch { fill: paint } }
}

view LinkField(link: Text) {
  live suggested =
    store.site.pages.filter(page => text_search.contains("{page.title} {page.file}", link))
  live is_dead = dead_links.is_dead(link, store.site)

  <combobox.Combobox
    aria-label="Link"
    placeholder="A page, or https://…"
    text={link}
    options={@suggested.map(page => (page.title, page.file))}
    no_options={if @is_dead { "" } else { "No page matches, so it’s used as typed." }}
    on.input={styling.adjust(Patch { link: value })}
    on.pick={styling.adjust(Patch { link: value.1 })}
  >
    view row(page) { {page.0} }
  </combobox.Combobox>
  if @is_dead {
    <small class="danger" role="status">
      "This link will lead nowhere. Use a page, or a whole https://, mailto: or tel: address."
    </small>
  }
}
