// What a block shows, and the local overrides that a copy can put on top of that.
import colors { Color }
import json { Json }
import palette

// What a block does on a page. A block may change to another kind with the same role.
pub type Role = layout | text | button | picture | rule

pub table Kind | label: Str         | role: Role {
  band         | "Section"          | :layout
  hero         | "Centered section" | :layout
  bar          | "Bar"              | :layout
  columns      | "Columns"          | :layout
  row          | "Row"              | :layout
  stack        | "Stack"            | :layout
  card         | "Card"             | :layout
  title        | "Title"            | :text
  heading      | "Heading"          | :text
  subheading   | "Subheading"       | :text
  paragraph    | "Paragraph"        | :text
  caption      | "Caption"          | :text
  quote        | "Quote"            | :text
  button       | "Button"           | :button
  picture      | "Picture"          | :picture
  divider      | "Divider"          | :rule
}

pub fn Kind.holds_blocks(self) -> Bool { @role == :layout }
pub fn Kind.has_words(self) -> Bool { @role is :text | :button | :picture }
pub fn Kind.can_link(self) -> Bool { @role is :text | :button }

// A block with `auto` paint takes its color from its kind, or from what's around it.
pub type Paint = auto | rgb(red: u8, green: u8, blue: u8)

pub fn Paint.color(self) -> Color? {
  if self is :rgb(red, green, blue) { colors.rgb(red, green, blue) } else { none }
}

// Reads a color such as "#1f3d2f". Anything else is `auto`.
pub fn Paint.read(code: Str) -> Paint {
  color = colors.parse(code) else return :auto
  :rgb(color.red(), color.green(), color.blue())
}

pub data Content {
  kind: Kind,
  words: Text = "",
  ink: Paint = :auto,
  fill: Paint = :auto,
  link: Text = "",
  is_hidden: Bool = false,
}

// What to call a block in a list.
pub fn Content.summary(self) -> Text {
  if @words.is_blank() { @kind.label } else { @words }
}

pub fn Content.hidden_if(take self, is_veiled: Bool) -> Content {
  if is_veiled { @is_hidden = true }
  self
}

// If only a background was chosen, the text is whichever of light and dark reads better on it.
pub fn Content.text_color(self) -> Color? {
  if @ink.color() is some(chosen) { return chosen }
  behind = try @fill.color()
  (light, dark) = (colors.rgb(255, 255, 255), colors.rgb(29, 38, 33))
  if palette.contrast(light, behind) > palette.contrast(dark, behind) { light } else { dark }
}

// The overrides on one block of one copy. A field that's none follows the master.
pub data Patch {
  words: Text? = none,
  ink: Paint? = none,
  fill: Paint? = none,
  link: Text? = none,
  is_hidden: Bool? = none,
  // Hide replaced a Shown override that the master had come to agree with, so Show puts it back.
  was_shown: Bool = false,
}

pub Content is Json
pub Patch is Json

pub table Field | label: Str {
  words         | "Words"
  ink           | "Text color"
  fill          | "Background"
  link          | "Link"
  visibility    | "Visibility"
}

pub fn Patch.apply(self, content: Content) -> Content {
  // An override always shows, and everything else comes from the master.
  claim result.kind == content.kind
  claim result.words == (@words else content.words) and result.link == (@link else content.link)
  claim result.ink == (@ink else content.ink) and result.fill == (@fill else content.fill)
  claim result.is_hidden == (@is_hidden else content.is_hidden)

  var patched = copy content
  if @words is some(words) { patched.words = words }
  if @ink is some(ink) { patched.ink = ink }
  if @fill is some(fill) { patched.fill = fill }
  if @link is some(link) { patched.link = link }
  if @is_hidden is some(is_hidden) { patched.is_hidden = is_hidden }
  patched
}

// The fewest overrides that make `base` look like `wanted`.
pub fn Patch.between(base: Content, wanted: Content) -> Patch {
  claim if base.kind == wanted.kind { result.apply(base) == wanted }
  claim if base == wanted { result.is_empty() }

  Patch {
    words: if wanted.words != base.words { wanted.words } else { none },
    ink: if wanted.ink != base.ink { wanted.ink } else { none },
    fill: if wanted.fill != base.fill { wanted.fill } else { none },
    link: if wanted.link != base.link { wanted.link } else { none },
    is_hidden: if wanted.is_hidden != base.is_hidden { wanted.is_hidden } else { none },
  }
}

// One patch that does the work of two, where this one has the last word.
pub fn Patch.over(self, under: Patch) -> Patch {
  claim every content: Content { result.apply(content) == @apply(under.apply(content)) }

  Patch {
    words: @words else under.words,
    ink: @ink else under.ink,
    fill: @fill else under.fill,
    link: @link else under.link,
    is_hidden: @is_hidden else under.is_hidden,
    was_shown: if @is_hidden is none { under.was_shown } else { @was_shown },
  }
}

// The overrides once a block is hidden or shown. `base` is that block as its master has it.
pub fn Patch.with_hidden(self, base: Content, is_hidden: Bool) -> Patch {
  claim result.apply(base) == Content { ..@apply(base), is_hidden }
  claim result.without(:visibility) == @without(:visibility)

  if (@is_hidden else base.is_hidden) == is_hidden { return self }
  if is_hidden != base.is_hidden {
    return Patch { ..self, is_hidden, was_shown: is_hidden and @is_hidden == false }
  }

  if @was_shown { Patch { ..self, is_hidden, was_shown: false } } else { @without(:visibility) }
}

pub proof fn showing_takes_back_hiding(patch: Patch, base: Content) {
  require not patch.apply(base).is_hidden and not patch.was_shown

  claim patch.with_hidden(base, true).with_hidden(base, false) == patch
}

pub fn Patch.is_empty(self) -> Bool { self == Patch {} }

pub fn Patch.without(self, field: Field) -> Patch {
  match field {
    :words => Patch { ..self, words: none }
    :ink => Patch { ..self, ink: none }
    :fill => Patch { ..self, fill: none }
    :link => Patch { ..self, link: none }
    :visibility => Patch { ..self, is_hidden: none, was_shown: false }
  }
}

// The override of one field by itself. It's empty if that field follows the master.
pub fn Patch.only(self, field: Field) -> Patch {
  claim result.words == if field == :words { @words } else { none }
  claim result.ink == if field == :ink { @ink } else { none }
  claim result.fill == if field == :fill { @fill } else { none }
  claim result.link == if field == :link { @link } else { none }
  claim result.is_hidden == if field == :visibility { @is_hidden } else { none }

  match field {
    :words => Patch { words: @words }
    :ink => Patch { ink: @ink }
    :fill => Patch { fill: @fill }
    :link => Patch { link: @link }
    :visibility => Patch { is_hidden: @is_hidden }
  }
}

// A patch for each field that's overridden.
pub fn Patch.split(self) -> List<Patch> {
  claim every part: Patch {
    result.has(part) == (not part.is_empty() and any field: Field { part == @only(field) })
  }

  Field.all.map(field => @only(field)).filter(part => not part.is_empty())
}

// An override's value, in words.
pub fn Patch.describe(self, field: Field) -> Text {
  set = @apply(Content { kind: :paragraph })
  match field {
    :words => "“{set.words}”"
    :ink => set.ink.describe()
    :fill => set.fill.describe()
    :link => if set.link == "" { "No link" } else { set.link }
    :visibility => if set.is_hidden { "Hidden" } else { "Shown" }
  }
}

fn Paint.describe(self) -> Text {
  if @color() is some(color) { "{color}" } else { "Automatic" }
}

// The fields that are overridden. People count each of these as one override.
pub fn Patch.fields(self) -> List<Field> { Field.all.filter(field => not @only(field).is_empty()) }
