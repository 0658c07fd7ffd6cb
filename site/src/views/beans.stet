// A tray of beans, seen from above.
import random
import ../rules/color { color_of }
import ../rules/roast { Roast }

// Beans roast a little unevenly, so each is `lead` points darker than the batch. It pops
// `pop_delay` seconds after first crack begins.
data Bean { x: F64, y: F64, angle: F64, lead: Int, pop_delay: Int }

const golden_angle = 2.39996
const spacing = 6.1

// The beans are laid out like a sunflower's seeds, so any number of them makes a round heap.
const beans = scatter(60)

fn scatter(count: Int) -> List<Bean> {
  var chance = random.new(7)
  var heap = List<Bean>()
  for i in 0..count {
    (distance, turn) = (spacing * (F64(i) + 0.4).sqrt(), F64(i) * golden_angle)
    heap.push(Bean {
      x: (distance * turn.cos()).round_to(1),
      y: (distance * turn.sin()).round_to(1),
      angle: (chance.float() * 180.0).round(),
      lead: chance.below(7) - 3,
      pop_delay: if i == 0 { 0 } else { chance.below(80) },
    })
  }

  heap
}

// Each bean stands for ten grams.
pub view Beans(roast: Roast, now: Int) {
  live darkness = roast.at(now).darkness
  live cracking_for = min(now, roast.duration()) - (roast.log.first_crack else now + 1)
  live count = roast.batch.grams / 10
  live dish = (spacing * F64(@count).sqrt() + 9.0).round()

  // A small batch is drawn a little closer up, so that its color can still be judged.
  live reach = @dish * 0.7 + 18.0

  <svg class="beans" viewBox="-{@reach} -{@reach} {2.0 * @reach} {2.0 * @reach}" aria-hidden="true">
    <circle class="dish" r={@dish}/>
    for i, bean in beans[..@count] key i {
      color = color_of((@darkness + bean.lead).clamp(0, 100))
      <g transform="translate({bean.x} {bean.y}) rotate({bean.angle})">
        <g
          class="bean"
          class.popped={@cracking_for >= bean.pop_delay}
          class.popping={0 <= @cracking_for - bean.pop_delay < 6 and now < roast.duration()}
        >
          <ellipse rx="6.2" ry="4.5" fill="{color}"/>
          <path class="crease" d="M-5.4 0.4Q-2.5-1.4 0 0T5.4-0.4"/>
          <path class="burst" d="M0-7v-3M0 7v3M7-5l2.5-2M-7 5l-2.5 2M7 5l2.5 2M-7-5l-2.5-2"/>
        </g>
      </g>
    }
  </svg>
}
