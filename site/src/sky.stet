// The evening behind the roost.
import random

data Star { x: Int, y: Int, radius: F64 }

const stars = scatter_stars()
const far_trees = tree_line(1, 790, 34)
const near_trees = tree_line(2, 850, 52)

fn scatter_stars() -> List<Star> {
  var rng = random.new(7)
  List.filled_by(110, _ => Star {
    x: rng.below(1600),
    y: rng.below(560),
    radius: 0.6 + rng.float(),
  })
}

// A row of round crowns across the picture, on rolling ground at about this height.
fn tree_line(seed: Int, height: Int, crown: Int) -> Text {
  var rng = random.new(seed), x = -40, y = height
  var path = "M{x} 900V{y}"
  while x < 1640 {
    width = rng.between(crown / 2, crown * 3 / 2)
    x += width
    y = (y + rng.between(-crown / 3, crown / 3)).clamp(height - crown, height + crown / 2)
    path.add("A{width * 2 / 3} {width * 2 / 3} 0 0 1 {x} {y}")
  }

  path + "V900Z"
}

// `nightfall` goes from 0 at sunset to 1 when the roost is empty.
pub view Sky(nightfall: F64, bat_count: Int) {
  <div class="sky" style.--nightfall={nightfall} aria-hidden="true">
    <div class="night"></div>
    <svg class="moon" viewBox="-100 -100 200 200">
      <circle class="disc" r="46"/>
      <path
        class="seas"
        d="M-22 -24q12 -10 22 0t-6 16t-16 -16ZM10 2q14 -6 18 6t-10 14t-8 -20ZM-24 14q8 -4 10 4t-6 8t-4 -12Z"
      />
      for i in 0..bat_count { <DistantBat index={i}/> }
    </svg>
    <svg class="scenery" viewBox="0 0 1600 900" preserveAspectRatio="xMidYMax slice">
      <g class="stars">
        for i, star in stars key i { <circle cx={star.x} cy={star.y} r={star.radius}/> }
      </g>
      <path class="far-trees" d={far_trees}/>
      <path class="near-trees" d={near_trees}/>
    </svg>
  </div>
}

const silhouette =
  "M0 -1.5 1 -3.2 1.5 -1Q4 -1.5 6 -4Q9 -2.5 10.5 1Q8 0 7 2Q5 0.5 3.5 2.5Q1.5 2 0 4.5"
    + "Q-1.5 2 -3.5 2.5Q-5 0.5 -7 2Q-8 0 -10.5 1Q-9 -2.5 -6 -4Q-4 -1.5 -1.5 -1L-1 -3.2Z"

// Each bat that has left wheels round the moon. The odd multipliers spread them out evenly.
view DistantBat(index: Int) {
  <g
    class="orbit"
    style.--distance={F64(index * 41 % 100) / 100.0}
    style.--head-start={F64(index * 60 % 97) / 97.0}
  >
    <path class="distant-bat" d={silhouette}/>
  </g>
}
