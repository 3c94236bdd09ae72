// The setups that a chair can be bolted into.

import ./mistake { Mistake }
import ./profile { AxleHole, Chair, SeatHole }

pub data Setup { axle: AxleHole, seat: SeatHole }

// Both holes are the chair's own, and the seat hole can be used with that axle hole.
pub spec fn is_real(chair: Chair, axle: AxleHole, seat: SeatHole) -> Bool {
  (any hole in chair.axle_holes { identical(hole, axle) })
    and (any hole in chair.seat_holes { identical(hole, seat) })
    and (if seat.only_with_axles is some(names) { names.has(axle.name) } else { true })
}

pub spec fn Setup.uses(self, axle: AxleHole, seat: SeatHole) -> Bool {
  identical(@axle, axle) and identical(@seat, seat)
}

// Lists the setups in the profile's order, axle hole by axle hole.
pub fn available(chair: Chair) -> List<Setup> {
  claim every setup in result { is_real(chair, setup.axle, setup.seat) }
  claim every axle in chair.axle_holes {
    every seat in chair.seat_holes {
      if is_real(chair, axle, seat) {
        any setup in result { setup.uses(axle, seat) }
      }
    }
  }

  chair.axle_holes.flat_map(axle => {
    chair.seat_holes.filter(seat => fits(axle, seat)).map(seat => Setup { axle, seat })
  })
}

pub fn named(chair: Chair, axle: Str, seat: Str) -> Setup {
  claim if succeeds {
    is_real(chair, result.axle, result.seat)
      and result.axle.name == axle
      and result.seat.name == seat
  }

  available(chair).first_where(setup => setup.axle.name == axle and setup.seat.name == seat)
    else fail Mistake { message: "the chair has no setup with axle {axle} and seat {seat}" }
}

fn fits(axle: AxleHole, seat: SeatHole) -> Bool {
  names = seat.only_with_axles else return true
  names.has(axle.name)
}
