// The sampled plans, as piles of hay bales.
import ../classroom
import ../drafting
import ../wording

const width = 500.0
const height = 112.0
const tallest_bale = 8.0
const bale_width = 10.0

live pile_width = width / F64(classroom.haystack.piles.size)
live bales_per_row = (@pile_width / bale_width - 1.0).to_int_clamped(1, 8)

// All the piles share one size of bale, at which the tallest just fits.
live most_rows =
  classroom.haystack.piles.map(pile => pile.size.ceil_div(@bales_per_row)).max() else 1

live bale_height = min(height / F64(@most_rows), tallest_bale)

pub view HeapOfPlans() {
  live black_seats = classroom.election.seats(:black)

  <section class="heap sheet">
    <h2>"What other fences would elect"</h2>
    <p class="hint">
      "Each bale is a plan drawn without looking at the votes. Click a pile to try one."
    </p>
    <div class="piles">
      for seats, pile in classroom.haystack.piles key seats {
        <Pile seats={seats} size={pile.size} is_current={seats == @black_seats}/>
      }
    </div>
    <p class="hint axis">"Seats for black"</p>
    <p class="place">{wording.place_in_heap(classroom.haystack, @black_seats)}</p>
  </section>
}

view Pile(seats: Int, size: Int, is_current: Bool) {
  <button
    class="plain pile"
    aria-label="{seats.with_noun("black seat", "black seats")}: {size.with_noun("plan", "plans")}"
    aria-current={if is_current { "true" }}
    disabled={size == 0 or drafting.is_open}
    on.click={classroom.pull_from_pile(seats)}
  >
    if is_current { <span class="flag">"These fences"</span> }
    <span class="size">
      if size > 0 { "{size}" }
    </span>
    if size > 0 { <Bales count={size}/> }
    <b>"{seats}"</b>
  </button>
}

view Bales(count: Int) {
  top = F64(count.ceil_div(@bales_per_row)) * @bale_height
  left = (@pile_width - F64(@bales_per_row) * bale_width) / 2.0

  <svg viewBox="0 {-top} {@pile_width} {top}" aria-hidden="true">
    for bale in 0..count {
      row = bale / @bales_per_row
      stagger = if row % 2 == 0 { -1.5 } else { 1.5 }
      <rect
        class="bale"
        x={left + F64(bale % @bales_per_row) * bale_width + stagger}
        y={-F64(row + 1) * @bale_height}
        width={bale_width}
        height={@bale_height}
        rx="1.5"
      />
    }
  </svg>
}
