// A picture of the rug. It shows only the facts that it's given, and draws the rest as plain.
import ../rules/cards { Aspect, Card, Grade }
import ./weave { Design, half_length, half_width, path_of }

const ivory = "#f1e4c6"

fn grade_of(aspect: Aspect, known: [Card]) -> Grade {
  known.first_where(card => card.aspect == aspect)?.grade else :plain
}

table knot_size(knots: Grade) -> Int {
  :ruined => 20
  :poor   => 13
  :plain  => 8
  :fine   => 5
  :superb => 3
}

pub view Rug(design: Design, known: List<Card>) {
  live facts = known.map(card => card.title()).join(", ")

  <svg
    class="rug"
    viewBox="-300 -156 600 312"
    role="img"
    aria-label="The {design.title()}. Known: {if known.is_empty() { "nothing yet" } else { @facts }}"
  >
    <Fringe grade={grade_of(:fringe, known)}/>
    <g class="dye-{grade_of(:dye, known).name}">
      <Pattern design={design} knot={knot_size(grade_of(:knots, known))}/>
    </g>
    if grade_of(:dye, known) == :ruined { <Stains/> }
    <Wool grade={grade_of(:wool, known)}/>
    <Pile grade={grade_of(:pile, known)}/>
    <Origin grade={grade_of(:origin, known)}/>
  </svg>
}

view Band(inset: Int, color: Literal, ...rect) {
  <rect
    x={inset - half_length}
    y={inset - half_width}
    width={2 * (half_length - inset)}
    height={2 * (half_width - inset)}
    fill={color}
    ...
  />
}

view Pattern(design: Design, knot: Int) {
  colors = design.palette
  figures = weave.border_figures()
  sprigs = design.layout.sprigs()
  medallions = design.layout.medallions()
  rings: List<(Int, Literal)> = [
    (100, colors.dark),
    (92, ivory),
    (82, colors.border),
    (60, colors.accent),
    (50, colors.dark),
    (40, colors.field),
    (22, ivory),
    (10, colors.border),
  ]

  <Band inset={0} color={colors.dark}/>
  <Band inset={6} color={colors.border} stroke={colors.accent} class="beads"/>
  <Band inset={40} color={colors.dark} stroke={ivory} class="beads"/>
  <Band inset={45} color={colors.field}/>
  <path d={path_of(figures, 100, knot / 2)} fill={ivory}/>
  <path d={path_of(figures, 66, knot / 2)} fill={colors.field}/>
  <path d={path_of(figures, 26, knot)} fill={colors.accent}/>
  <path d={path_of(sprigs, 100, knot)} fill={colors.accent}/>
  <path d={path_of(sprigs, 40, knot)} fill={colors.dark}/>
  for i, (percent, color) in rings key i {
    <path class="ring" d={path_of(medallions, percent, knot)} fill={color}/>
  }
  <path class="weft" d="M{-half_length} 0H{half_length}" stroke-dasharray="1 {1 + knot / 2}"/>
}

// The threads at one end of the rug, which are uneven or missing if the fringe is in a bad way.
fn threads(grade: Grade) -> Text {
  var path = ""
  for thread in 0..56 {
    y = thread * 5 - half_width + 2
    scatter = thread * thread * 7 % 11
    path.add(match grade {
      :ruined if thread / 7 % 3 == 1 => "M0 {y}h{scatter / 2}"
      :ruined | :poor => "M0 {y}q8 0 {8 + 2 * scatter} {thread * 5 % 9 - 4}"
      :plain => "M0 {y}h24"
      :fine | :superb => "M0 {y}l14 {(3 - thread % 8) * 5 + 2}l24 {thread % 8 * 2 - 7}"
    })
  }

  path
}

view Fringe(grade: Grade) {
  for end in [-1, 1] {
    <g class="fringe fringe-{grade.name}" transform="scale({end} 1) translate({half_length} 0)">
      <path d={threads(grade)}/>
      if grade is :fine | :superb {
        for tassel in 0..7 { <circle cx="15" cy={tassel * 40 - 121} r="4"/> }
      }
    </g>
  }
}

view Stains() {
  <g class="stains appears">
    <ellipse cx="-70" cy="-30" rx="70" ry="34"/>
    <ellipse cx="60" cy="66" rx="90" ry="26"/>
    <ellipse cx="180" cy="-70" rx="42" ry="40"/>
  </g>
}

view Wool(grade: Grade) {
  if grade is :ruined | :poor {
    <g class="tufts appears">
      for tuft in 0..(if grade == :ruined { 70 } else { 30 }) {
        <path d="M{tuft * 137 % 460 - 235} {tuft * tuft * 29 % 250 - 122}q3-7 6 0t6 0"/>
      }
    </g>
  } else if grade != :plain {
    <path
      class="sheen sheen-{grade.name} appears"
      d="M-90-130h90l-110 260h-90zM70-130h40l-110 260h-40z"
    />
  }
}

view Pile(grade: Grade) {
  match grade {
    :ruined => <g class="holes appears">
      for i, (x, y) in [(-150, 52), (-112, 84), (46, -52), (128, 38), (80, -104)] key i {
        <g transform="translate({x} {y}) rotate({i * 70}) scale(1.{i * 3 % 7})">
          <path class="hole" d="M-15-3l5-8 8 2 7-4 9 7-2 7 3 6-10 5-6-3-9 2z"/>
          <path class="warp" d="M-14-4h27M-14 1h26M-13 6h26"/>
        </g>
      }
    </g>
    :poor => <ellipse class="worn appears" cx="40" cy="14" rx="96" ry="58"/>
    :plain => {}
    :fine | :superb => <Band inset={0} color="none" class="plush plush-{grade.name} appears"/>
  }
}

table stamp(origin: Grade) -> Str {
  :ruined => "GENUWINE"
  :poor   => "No. 40771"
  :plain  => ""
  :fine   => "Mahin wove me"
  :superb => "♛ PALACE ♛"
}

view Origin(grade: Grade) {
  if grade != :plain {
    <g transform="translate(170 112)" class="appears">
      <g class="stamp stamp-{grade.name}">
        <rect x="-56" y="-13" width="112" height="26" rx="3"/>
        <text y="5">{stamp(grade)}</text>
      </g>
    </g>
  }
}
