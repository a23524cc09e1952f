// Plans and flocks that are simple enough to count by hand.
import ./field { flock_size }
import ./flock { Flock }
import ./plan { DistrictCount, Plan }

// Districts that each take the next run of sheep in reading order.
pub fn bands(count: DistrictCount) -> Plan {
  size = flock_size.ceil_div(count)
  Plan.checked(count, List.filled_by(flock_size, sheep => sheep / size))
    else panic("these bands aren't a plan")
}

pub fn black_where(is_black: fn(Int) -> Bool) -> Flock {
  Flock(sheep => if is_black(sheep) { :black } else { :white })
}

// Nine districts with 86 rails, which is fewer than a first search finds on the opening flock.
pub const tidy_letters = "AABBBBEEEEEEIIAABBBBEEEEEIIAAABBBBEEEEIIIAAABBBHHHHIIIAAAGGGGHHHHIII"
  + "AAGGGGGHHHHIICCCGGGGHHHFFFFCCCGGDDDDFFFFCCCCCDDDDDFFFFCCCCDDDDDDFFF"
