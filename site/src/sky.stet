// The evening behind the roost.
import random

data Star { x: Int, y: Int, radius: F64 }

const stars = scatter_stars()
const far_trees = tree_line(1, 790, 34)
const near_trees = tree_line(2, 850, 52)

fn scatter_stars() -> List<Star> {
  var rng = random.new(7)
  List.filled_by(110, _ => Star {
    x: rng.below(1600),
    y: rng.below(560),
    radius: 0.6 + rng.float(),
  })
}

// A row of round crowns across the picture, on rolling ground at about this height.
fn tree_line(seed: Int, height: Int, crown: Int) -> Text {
  var rng = random.new(seed), x = -40, y = height
  var path = "M{x} 900V{y}"
  while x < 1640 {
    width = rng.between(crown / 2, crown * 3 / 2)
    x += width
    y = (y + rng.between(-crown / 3, crown / 3)).clamp(height - crown, height + crown / 2)
    path.add("A{width * 2 / 3} {width * 2 / 3} 0 0 1 {x} {y}")
  }

  path + "V900Z"
}

pub view Sky() {
  <div class="sky" aria-hidden="true">
    <svg viewBox="0 0 1600 900" preserveAspectRatio="xMidYMax slice">
      <g class="stars">
        for i, star in stars key i { <circle cx={star.x} cy={star.y} r={star.radius}/> }
      </g>
      <path class="far-trees" d={far_trees}/>
      <path class="near-trees" d={near_trees}/>
    </svg>
  </div>
}
