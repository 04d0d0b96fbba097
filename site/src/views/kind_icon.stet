import icons { Icon }
import ../content { Kind }

pub view KindIcon(kind: Kind) {
  name = match kind {
    :band => icons.rectangle_horizontal
    :hero => icons.gallery_vertical
    :bar => icons.panel_top
    :columns => icons.columns_3
    :row => icons.stretch_vertical
    :stack => icons.stretch_horizontal
    :card => icons.square
    :title => icons.heading_1
    :heading => icons.heading_2
    :subheading => icons.heading_3
    :paragraph => icons.pilcrow
    :caption => icons.case_upper
    :quote => icons.quote
    :button => icons.mouse_pointer_click
    :picture => icons.image
    :divider => icons.minus
  }

  <Icon name={name}/>
}
