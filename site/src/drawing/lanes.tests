import ../rules/field { all_sheep, flock_size }
import ../rules/flock { Color }
import ../rules/race { Race }

fn expect_room_for_each_sheep(race: Race) {
  line = Line { district: 0, race, members: all_sheep[..race.size()] }
  (standing, half) = (places(line, 100.0), sheep_width / 2.0 - 0.001)
  expect standing.size == race.size()

  var reached = 0.0
  for Ground { stretch, left, width } in grounds(line) {
    expect (left - reached).abs() < 0.001
    reached = left + width
    for place in standing[stretch.start..stretch.start + stretch.count] {
      expect left <= place.x - half and place.x + half <= left + width
      expect standing.count(it => it.y == place.y and (it.x - place.x).abs() < 2.0 * half) == 1
    }

    if stretch.fate == :needed {
      expect (width - lane_width * F64(stretch.count) / F64(race.size())).abs() < 0.001
    }
  }

  expect (reached - lane_width).abs() < 0.001
}

test "in every race that a plan can have, each sheep has room within its own stretch" {
  count = each(3..=11)
  for size in flock_size / count..=flock_size.ceil_div(count) {
    for black in 0..=size {
      for bell in Color.all {
        expect_room_for_each_sheep(Race { black, white: size - black, bell })
      }
    }
  }
}
