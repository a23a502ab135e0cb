// Draws a tower.
import extra/zoomable { Zoomable }
import ./address
import ./captions
import ./chain { Id }
import ./collection
import ./shapes
import ./tower { Block, Foot, Tower, column_width }

const margin = 22

// A tower is enlarged by a tenth at most, and shrinks if it would be over this many pixels tall.
const tallest = 680

// The blocks that come after step `reached` are only hinted at.
pub view Drawing(built: Tower, reached: Int?) {
  top = shapes.top(built.rows() - 1) - margin
  (width, height) = (built.columns * column_width + 2 * margin, shapes.floor_height - top)

  <div class="drawing">
    <Zoomable label="The chain, as blocks">
      <svg
        viewBox="{-margin} {top} {width} {height}"
        preserveAspectRatio="xMidYMax"
        style.max-height="{min(height * 11 / 10, tallest)}px"
      >
        for at, block in built.blocks key at {
          <BlockShape block={block} step={built.step_of(block)} reached={reached}/>
        }
      </svg>
      <p class="floor">"Each block stands on what it needs. Pick one to center it."</p>
    </Zoomable>
  </div>
}

// The item that a click on a block centers.
fn target(block: Block) -> Id {
  match block.piece {
    :item(id) | :repeat(id) => id
    :any_program | :gap(_) => block.gives else block.feet[0].code
  }
}

view BlockShape(block: Block, step: Int?, reached: Int?) {
  caption = captions.of_block(collection.current, block)
  is_lost = collection.current.item(target(block)).is_lost_tool()
  (left, right) = shapes.sides(block)
  (middle, top) = ((left + right) / 2, shapes.top(block.row))

  <g
    class="block"
    class.subject={block.gives is none}
    class.gap={block.piece is :gap(_)}
    class.lost={is_lost}
    class.stuck={not block.is_ready}
    class.ahead={step is some(own) and reached is some(last) and own > last}
    style.--row="{block.row}"
    style.--hue="{shapes.hue(block.gives else 0)}"
    role="link"
    tabindex="0"
    on.click={address.center(target(block))}
    on.keydown.enter={address.center(target(block))}
  >
    <path class="body" d={shapes.outline(block)}/>
    <text class="title" x={middle} y={top + 33}>{caption.fitted_title()}</text>
    <text class="detail" x={middle} y={top + 49}>
      for at, piece in caption.detail_pieces() key at {
        if at > 0 { <tspan>{captions.arrow}</tspan> }
        <tspan>{piece}</tspan>
      }
    </text>
    for at, foot in block.feet key at {
      <FootBand foot={foot} label={captions.of_foot(collection.current, at, foot.code)}/>
    }
    <path class="edge" d={shapes.outline(block)}/>
    if step is some(number) {
      <circle cx={left + 15} cy={top + 15} r="10"/>
      <text class="step" x={left + 15} y={top + 19}>"{number}"</text>
    }
    if is_lost {
      <rect class="tag" x={right - 48} y={top + 4} width="44" height="15" rx="3"/>
      <text class="tag-words" x={right - 26} y={top + 15}>"LOST"</text>
    }
  </g>
}

view FootBand(foot: Foot, label: Str) {
  <g style.--hue="{shapes.hue(foot.code)}">
    <path class="band" d={shapes.band(foot)}/>
    <text class="foot" x={foot.x} y={shapes.sole(foot) - 6}>{label}</text>
  </g>
}
