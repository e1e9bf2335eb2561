import ../rules/search { Match }

const full_turn = 6.283185307179586
const plates_from_middle = 31.0

// The party's table from above. Each plate shows how many choices its diner has.
pub view RoundTable(found: Match) {
  count = F64(max(found.seats.size, 1))
  radius = min(13.0, 84.0 / count)

  <svg class="round-table" viewBox="-50 -50 100 100" aria-hidden="true">
    <circle class="top" r="48.5"/>
    <text font-size="23">{found.restaurant.emoji}</text>
    for position, seat in found.seats key position {
      angle = full_turn * F64(position) / count
      (x, y) = (plates_from_middle * angle.sin(), -plates_from_middle * angle.cos())
      <g class="plate" class.bare={seat.choices.is_empty()} data-seat={position}>
        <circle cx={x} cy={y} r={radius}/>
        <text x={x} y={y} font-size={radius * 1.1}>"{seat.choices.size}"</text>
      </g>
    }
  </svg>
}
