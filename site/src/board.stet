// Draws a scene in SVG. The sizes of rings, halos and covered crossings come from shapes.stet,
// where a claim relies on them.
import ./candidates { Candidate }
import ./grid { Digit, Side, cell_name, column_name }
import ./notes { Mark }
import ./scene { Scene, SceneCell, SceneClue }
import ./shapes {
  band_path, cage_path, candidate_place, cell_size, corner_of, covered_transform,
  crossing_ring_radius, digit_ring_center, digit_ring_radius, halo_stroke, raised_transform,
  reach_of, ring_stroke, rules_path, seal_place, sign_angle, view_box,
}

// A picture that's only for looking at.
pub view Figure(scene: Scene, label: Str, ...svg) {
  <Sheet side={scene.side} role="img" aria-label={label} ...>
    <Ground scene={scene}/>
    for shown in scene.clues { <Seal shown={shown}/> }
  </Sheet>
}

pub view Sheet(side: Side, children: view(), ...svg) {
  <svg class="board" viewBox={view_box(side)} ...>children()</svg>
}

// Everything but the clues' seals, which go on top.
pub view Ground(scene: Scene) {
  length = scene.side * cell_size

  <Axes side={scene.side}/>
  <rect class="paper" width={length} height={length}/>
  for shown in scene.lines {
    <path class="band is-{shown.tone.name}" d={band_path(scene.side, shown.line)}/>
  }
  for shown in scene.clues {
    if shown.clue is :sum(cage, _) {
      <path class="cage is-{shown.tone.name}" class.is-used={shown.is_used} d={cage_path(cage)}/>
    }
  }
  <path class="rules" d={rules_path(scene.side)}/>
  <rect class="frame" width={length} height={length}/>
  for shown in scene.lines {
    <path class="band-edge is-{shown.tone.name}" d={band_path(scene.side, shown.line)}/>
  }

  // The ring round a clue that a reason uses goes behind the marks, since it reaches some of them.
  for shown in scene.clues {
    if not shown.is_used { continue }
    place = seal_place(shown.clue)
    <circle
      class="halo"
      r={reach_of(shown.clue)}
      stroke-width={halo_stroke}
      transform="translate({place.x} {place.y})"
    />
  }
  for shown in scene.cells { <CellContents side={scene.side} shown={shown}/> }
}

view Axes(side: Side) {
  <g class="axes" aria-hidden="true">
    for i in 0..side {
      middle = i * cell_size + cell_size / 2
      <text x={middle} y="-17">{column_name(i)}</text>
      <text x="-17" y={middle}>"{i + 1}"</text>
    }
  </g>
}

view CellContents(side: Side, shown: SceneCell) {
  corner = corner_of(shown.cell)

  <g
    class="cell is-{shown.tone.name}"
    data-cell={cell_name(shown.cell)}
    transform="translate({corner.x} {corner.y})"
  >
    if shown.tone == :broken {
      <rect class="alarm" x="4" y="4" width="92" height="92" rx="6"/>
    }
    match shown.content {
      :blank => {}
      :digit(digit) => <Written side={side} shown={shown} digit={digit}/>
      :candidates(left, struck) => {
        for digit in left {
          place = candidate_place(side, digit)
          <g class="candidate left" transform="translate({place.x} {place.y})">
            <text>"{digit}"</text>
          </g>
        }
        for digit in struck {
          place = candidate_place(side, digit)
          <Crossing shown={shown} digit={digit} transform="translate({place.x} {place.y})"/>
        }
      }
    }
  </g>
}

// The crossings that a digit covers are drawn under it, if there's something to say about them.
view Written(side: Side, shown: SceneCell, digit: Digit) {
  mark = Mark.written(Candidate { cell: shown.cell, digit })
  (is_guess, is_needed) = (shown.guesses.has(mark), shown.needed.has(mark))
  covered = (shown.guesses + shown.needed).filter(it => it is :crossed(_)).map(it => it.digit())

  <g transform={if covered.is_empty() { none } else { some(raised_transform()) }}>
    if is_guess or is_needed {
      <circle
        class="ring"
        class.is-guess={is_guess}
        class.is-needed={is_needed}
        cx={digit_ring_center.x}
        cy={digit_ring_center.y}
        r={digit_ring_radius}
        stroke-width={ring_stroke(is_needed)}
      />
    }
    if shown.is_mine { <path class="underline" d="M34 77H66"/> }
    <text
      class="digit"
      class.is-mine={shown.is_mine}
      class.is-guess={is_guess}
      class.is-needed={is_needed}
      x="50"
      y="53"
    >
      "{digit}"
    </text>
  </g>
  for crossed in 1..=side {
    if not covered.has(crossed) { continue }
    <Crossing shown={shown} digit={crossed} transform={covered_transform(side, crossed)}/>
  }
}

view Crossing(shown: SceneCell, digit: Digit, ...g) {
  mark = Mark.crossed(Candidate { cell: shown.cell, digit })
  (is_guess, is_needed) = (shown.guesses.has(mark), shown.needed.has(mark))

  <g class="candidate struck" class.is-guess={is_guess} class.is-needed={is_needed} ...>
    if is_guess or is_needed {
      <circle
        class="ring"
        class.is-guess={is_guess}
        class.is-needed={is_needed}
        r={crossing_ring_radius}
        stroke-width={ring_stroke(is_needed)}
      />
    }
    <text>"{digit}"</text>
    <path d="M-8 9L8 -9"/>
  </g>
}

// A clue's seal is a sum's badge, in the corner of its cage, or an inequality's sign, on the edge
// between its cells. Its face has to stay inside its reach, which is all that the claim allows for.
pub view Seal(shown: SceneClue, ...g) {
  (place, reach) = (seal_place(shown.clue), reach_of(shown.clue))

  <g
    class="seal is-{shown.tone.name}"
    class.is-used={shown.is_used}
    data-clue={shown.clue.label()}
    ...
  >
    match shown.clue {
      :sum(_, total) => {
        <g transform="translate({place.x} {place.y})">
          <circle class="reach" r={reach}/>
          <rect class="face" x="-14" y="-14" width="28" height="28" rx="8"/>
          <text y="1">"{total}"</text>
        </g>
      }
      :less(smaller, larger) => {
        <g transform="translate({place.x} {place.y}) rotate({sign_angle(smaller, larger)})">
          <circle class="reach" r={reach}/>
          <circle class="face" r="14"/>
          <path class="sign" d="M4 -7L-6 0L4 7"/>
        </g>
      }
    }
  </g>
}
