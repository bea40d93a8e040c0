// Puts the seats in order, from the worst to the best.
import ./measures { Figures }

pub type Measure = echo | gap | clarity

pub fn Measure.is_lacking(self, seat: Figures?) -> Bool {
  match self {
    :echo => seat?.echo is none
    :gap => seat?.gap is none
    :clarity => seat?.clarity is none
  }
}

// Whether `a` has to come above `b`. A seat with the figure comes above one without it.
spec fn is_worse(a: Figures?, b: Figures?, measure: Measure) -> Bool {
  match measure {
    :echo => a?.echo is some(own)
      and (if b?.echo is some(other) { own.decibels > other.decibels } else { true })
    :gap => a?.gap is some(own) and (if b?.gap is some(other) { own > other } else { true })
    :clarity =>
      a?.clarity is some(own) and (if b?.clarity is some(other) { own < other } else { true })
  }
}

// The seats' positions in the description.
pub fn worst_first(seats: [Figures?], measure: Measure) -> List<Int> {
  claim is_permutation(result, range_list(0, seats.size))

  // No seat is below a better one, and ties keep the description's order.
  claim every j, below in result {
    every above in result[..j] {
      not is_worse(seats[below], seats[above], measure)
        and (above < below or is_worse(seats[above], seats[below], measure))
    }
  }

  order = List.filled_by(seats.size, seat => seat)
  match measure {
    :echo => order.sorted_by(seat => if seats[seat]?.echo is some(echo) {
      (0, -echo.decibels)
    } else {
      (1, 0.0)
    })
    :gap => order.sorted_by(seat => if seats[seat]?.gap is some(gap) { (0, -gap) } else { (1, 0) })
    :clarity => order.sorted_by(seat => if seats[seat]?.clarity is some(clarity) {
      (0, F64(clarity))
    } else {
      (1, 0.0)
    })
  }
}
