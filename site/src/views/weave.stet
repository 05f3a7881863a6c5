// The patterns that rugs are woven in, as SVG paths round the point (0, 0). A rug's design is only
// decoration: it's chosen without looking at the cards.

pub const half_length = 250
pub const half_width = 140

pub table Palette | label: Str | field: Literal | border: Literal | accent: Literal
    | dark: Literal {
  crimson  | "Crimson"  | "#a3262c" | "#1f3557" | "#e0a63c" | "#2a1618"
  indigo   | "Indigo"   | "#23406e" | "#a8382c" | "#e3b04b" | "#141b30"
  saffron  | "Saffron"  | "#d49a2e" | "#7c2428" | "#23636b" | "#33201a"
  jade     | "Jade"     | "#22665a" | "#b4502e" | "#e6b455" | "#14282a"
  plum     | "Plum"     | "#6a2850" | "#24606a" | "#e39a52" | "#24142a"
  copper   | "Copper"   | "#b8532a" | "#2c4a40" | "#efc267" | "#2d1a14"
  midnight | "Midnight" | "#1a2444" | "#b07a28" | "#c8443a" | "#3c1a20"
  rose     | "Rose"     | "#b84a58" | "#34507c" | "#f0c078" | "#34182a"
}

pub table Layout | label: Str {
  medallion      | "Heriz"
  pair           | "Kazak"
  triple         | "Shiraz"
}

pub data Design { palette: Palette, layout: Layout }

// No two of a market's eight rugs have the same colors.
pub fn Design.of(market: Int, deal_number: Int) -> Design {
  Design {
    palette: Palette.all[(market + 3 * deal_number) % Palette.all.size],
    layout: Layout.all[(market / 8 + deal_number) % Layout.all.size],
  }
}

pub fn Design.title(self) -> Text { "{@palette.label} {@layout.label}" }

// A diamond whose edges are stairs, as a loom makes them. Finer knots make smaller stairs.
pub data Diamond { x: Int, y: Int, across: Int, down: Int }

pub fn Diamond.scaled(self, percent: Int) -> Diamond {
  Diamond { ..self, across: @across * percent / 100, down: @down * percent / 100 }
}

pub fn Diamond.path(self, knot_size: Int) -> Text {
  stairs = max(@down / knot_size, 1)
  run = (F64(@across) / (F64(stairs) + 0.5)).to_fixed(2)
  rise = (F64(@down) / (F64(stairs) + 0.5)).to_fixed(2)
  "M{(F64(@x) - F64(@across) / F64(2 * stairs + 1)).to_fixed(2)} {@y - @down}"
    + "h{run}v{rise}".repeat(stairs + 1)
    + "h-{run}v{rise}".repeat(stairs)
    + "h-{run}v-{rise}".repeat(stairs + 1)
    + "h{run}v-{rise}".repeat(stairs)
    + "z"
}

pub fn path_of(diamonds: [Diamond], percent: Int, knot_size: Int) -> Text {
  diamonds.map(diamond => diamond.scaled(percent).path(knot_size)).join("")
}

fn diamond(x: Int, y: Int, across: Int, down: Int) -> Diamond { Diamond { x, y, across, down } }

pub fn Layout.medallions(self) -> List<Diamond> {
  match self {
    :medallion => [diamond(0, 0, 130, 84), diamond(-160, 0, 34, 28), diamond(160, 0, 34, 28)]
    :pair => [diamond(-98, 0, 92, 80), diamond(98, 0, 92, 80)]
    :triple => [diamond(-132, 0, 62, 68), diamond(0, 0, 68, 84), diamond(132, 0, 62, 68)]
  }
}

// The small figures that are scattered over the field, clear of the medallions.
pub fn Layout.sprigs(self) -> List<Diamond> {
  medallions = @medallions()
  var sprigs = List<Diamond>()
  for row in -3..=3 {
    for column in -7..=7 {
      sprig = diamond(column * 26, row * 26, 7, 7)
      if (row + column) % 2 == 0 and medallions.all(medallion => medallion.is_clear_of(sprig)) {
        sprigs.push(sprig)
      }
    }
  }

  sprigs
}

fn Diamond.is_clear_of(self, other: Diamond) -> Bool {
  (other.x - @x).abs() * 100 / (@across + 20) + (other.y - @y).abs() * 100 / (@down + 20) > 100
}

// The figures that run round the border.
pub fn border_figures() -> List<Diamond> {
  var figures = List<Diamond>()
  for edge in [-1, 1] {
    for place in -6..=6 { figures.push(diamond(place * 227 / 6, edge * 117, 15, 12)) }
    for place in -2..=2 { figures.push(diamond(edge * 227, place * 39, 12, 15)) }
  }

  figures
}
