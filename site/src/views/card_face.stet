// The two faces of a card.
import icons { Icon }
import ../rules/cards { Aspect, Card }

table icon_of(aspect: Aspect) -> icons.Drawing {
  :dye    => icons.droplet
  :knots  => icons.grid_3x3
  :wool   => icons.cloud
  :pile   => icons.layers
  :fringe => icons.fence
  :origin => icons.stamp
}

pub view Front(card: Card) {
  <span class="face front {card.grade.name}">
    <span class="aspect"><Icon name={icon_of(card.aspect)}/>{card.aspect.label}</span>
    <span class="value">"{card.value()}"</span>
    <span class="title">{card.title()}</span>
  </span>
}

// A back is given only the aspect, so a hidden card's value is nowhere in the page's markup.
pub view Back(aspect: Aspect) {
  <span class="face back">
    <span class="aspect"><Icon name={icon_of(aspect)}/>{aspect.label}</span>
    <span class="mark" role="img" aria-label="Face down">"?"</span>
  </span>
}
