// The web of arrows that shows the monkey's habits.
import ./browsing
import ./game
import ./pairs { Key, distinct, pairs_of, space }
import ./route { Arrow, arrows_for }
import ./web_layout { Curve, Node, curve_for, half_height, half_width, nodes_for, radius_of }
import ./wording { pair_with_chance, to_name }

pub view Web() {
  // The key whose arrows are picked out.
  var inspected: Key? = none

  live nodes = nodes_for(game.target)
  live arrows = arrows_for(game.habits, game.route)
  live traced = if browsing.considered is some(word) { distinct(pairs_of(word)) } else { [] }

  <header>
    <h2>"Habits"</h2>
    <ul class="legend">
      <li class="wanted">"wanted"</li>
      <li class="missing">"missing"</li>
      <li class="wrong_turn">"wrong turn"</li>
      <li class="harmless">"harmless"</li>
    </ul>
  </header>
  <svg
    viewBox="{-half_width} {-half_height} {half_width * 2.0} {half_height * 2.0}"
    role="group"
    aria-label="The web of habits"
  >
    for pair in @traced key pair { <path class="trace" d={path_of(curve_for(pair, @nodes))}/> }
    for arrow in @arrows {
      <ArrowLine
        arrow={arrow}
        nodes={@nodes}
        is_dimmed={@inspected is some(letter) and letter != arrow.pair.from}
      />
    }
    for node in @nodes {
      <KeyCap
        node={node}
        is_inspected={@inspected == node.letter}
        on.choose={@inspected = if @inspected == node.letter { none } else { node.letter }}
      />
    }
  </svg>
  <div class="next-keys" aria-live="polite">
    if @inspected is some(letter) {
      <NextKeys letter={letter} arrows={@arrows}/>
    } else {
      "A thicker arrow is a likelier step. Click a key to see its chances."
    }
  </div>
}

fn path_of(curve: Curve) -> Text {
  "M {curve.start.svg()} C {curve.leaving.svg()} {curve.arriving.svg()} {curve.end.svg()}"
}

fn width_of(arrow: Arrow) -> F64 {
  if arrow.is_missing() { return 1.0 }
  1.0 + 4.5 * F64(arrow.chance.times) / F64(arrow.chance.out_of)
}

view ArrowLine(arrow: Arrow, nodes: [Node], is_dimmed: Bool) {
  live curve = curve_for(arrow.pair, nodes)
  live width = width_of(arrow)
  live head_length = 6.5 + @width * 1.3

  // The shaft stops inside the head, or a thick one would blunt the point.
  live shaft = Curve { ..@curve, end: @curve.end.toward(@curve.arriving, @head_length * 0.8) }
  live barbs = [-0.45, 0.45].map(side => {
    @curve.end.toward(@curve.arriving, @head_length, right: side * @head_length).svg()
  })

  <g
    class="arrow {arrow.role.name}"
    class.missing={arrow.is_missing()}
    class.dimmed={is_dimmed}
    role="img"
    aria-label={pair_with_chance(arrow.pair, arrow.chance)}
  >
    <path class="shaft" d={path_of(@shaft)} stroke-width={@width}/>
    <path class="point" d="M {@curve.end.svg()} L {@barbs.join(" L ")} Z"/>
  </g>
}

view KeyCap(node: Node, is_inspected: Bool, on.choose) {
  live is_idle = node.ring == :rim and game.habits.keys_after(node.letter).is_empty()
  live name = if node.letter == space { "space" } else { to_name(node.letter) }

  <g
    class="cap {node.ring.name}"
    class.idle={@is_idle}
    transform="translate({node.center.svg()})"
    role="button"
    tabindex={if @is_idle { -1 } else { 0 }}
    aria-label="What follows {@name}"
    aria-pressed={is_inspected}
    on.click={on.choose()}
    on.keydown.enter={on.choose()}
    on.keydown.space.prevent={on.choose()}
  >
    <circle r={radius_of(node.ring)}/>
    if node.letter == space {
      <text y="-7">"start"</text>
      <text y="7">"end"</text>
    } else {
      <text>{@name}</text>
    }
  </g>
}

view NextKeys(letter: Key, arrows: [Arrow]) {
  live leaving = arrows.filter(arrow => arrow.pair.from == letter and not arrow.is_missing())

  <strong>
    if letter == space { "To start a word:" } else { "After {to_name(letter)}:" }
  </strong>
  if @leaving.is_empty() { <span>"nothing has been practiced yet."</span> }
  for arrow in @leaving.sorted_by(arrow => (-Int(arrow.chance.times), arrow.pair.to)) {
    <span class="next {arrow.role.name}">
      "{to_name(arrow.pair.to)} {arrow.chance.times}/{arrow.chance.out_of}"
    </span>
  }
}
