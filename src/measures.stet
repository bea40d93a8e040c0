// The figures for what a seat hears, which README.md defines. Delays are counted in steps.
part proofs/measures

import ./arrivals { Listener, Peak, are_arrivals, are_in_time_order, is_peak_of }
import ./clarity { Energy, clarity_of, is_highest_yet }
import ./scale { StepsPerSecond }

// Any two of these can be ranked.
pub type Decibels = F64 where not it.is_nan()

pub data Figures { first: Peak, gap: Int?, echo: Echo?, clarity: Decibels? }

// `decibels` is its level against the strongest early arrival.
pub data Echo { delay: Int, decibels: Decibels }

spec fn is_strong(peak: Peak, heard: [Peak]) -> Bool {
  every other in heard { 10.0 * F64(peak.pressure.abs()) >= F64(other.pressure.abs()) }
}

// Whether it's the earliest strong arrival after this sample, or none if there's no such arrival.
spec fn is_next_strong(found: Peak?, heard: [Peak], sample: Int) -> Bool {
  next = found
    else return every peak in heard { peak.sample <= sample or not is_strong(peak, heard) }

  (any peak in heard { identical(peak, next) })
    and next.sample > sample
    and is_strong(next, heard)
    and every peak in heard {
      if sample < peak.sample < next.sample { not is_strong(peak, heard) }
    }
}

spec fn is_gap(found: Int?, heard: [Peak], first: Peak) -> Bool {
  gap = found else return is_next_strong(none, heard, first.sample)
  any next in heard {
    is_next_strong(next, heard, first.sample) and gap == next.sample - first.sample
  }
}

// Whether it's more than 50 ms after the first sound.
spec fn is_late(peak: Peak, first: Peak, rate: Int) -> Bool {
  1000 * (peak.sample - first.sample) > 50 * rate
}

// Whether no arrival on its side of the 50 ms mark is stronger, or as strong and earlier.
spec fn leads_its_side(peak: Peak, heard: [Peak], first: Peak, rate: Int) -> Bool {
  every other in heard {
    is_late(other, first, rate) != is_late(peak, first, rate)
      or not other.beats(peak.pressure.abs(), peak.sample)
  }
}

spec fn is_echo(found: Echo?, heard: [Peak], first: Peak, rate: Int) -> Bool {
  echo = found else return every peak in heard { not is_late(peak, first, rate) }
  any late in heard {
    any early in heard {
      is_late(late, first, rate)
        and not is_late(early, first, rate)
        and leads_its_side(late, heard, first, rate)
        and leads_its_side(early, heard, first, rate)
        and echo.delay == late.sample - first.sample
        and identical(
          echo.decibels,
          20.0 * (F64(late.pressure.abs()) / F64(early.pressure.abs())).log10(),
        )
    }
  }
}

// Whether they're the figures for this recording, whose arrivals are `heard`.
spec fn are_figures(found: Figures?, heard: [Peak], recording: [F32], rate: Int) -> Bool {
  figures = found else return heard.is_empty()
  is_next_strong(figures.first, heard, -1)
    and is_gap(figures.gap, heard, figures.first)
    and is_echo(figures.echo, heard, figures.first, rate)
    and identical(figures.clarity, clarity_of(recording, figures.first.sample + 80 * rate / 1000))
}

// The most steps that take no longer than this.
fn steps_within(milliseconds: u8, rate: StepsPerSecond) -> Size { Int(milliseconds) * rate / 1000 }

// The earliest arrival after this sample that has at least a tenth of the strongest's pressure.
fn next_strong(heard: [Peak], sample: Int) -> Peak? {
  proved require are_in_time_order(heard), every peak in heard { peak.pressure.abs() > 0.0 }
  claim is_next_strong(result, heard, sample)
  claim heard.is_empty() or any peak in heard { is_strong(peak, heard) }

  strongest = try heard.max_by(peak => peak.pressure.abs())
  prove every other in heard { F64(other.pressure.abs()) <= F64(strongest.pressure.abs()) } by {
    arrivals.widening_keeps_order(other.pressure.abs(), strongest.pressure.abs())
  }

  proof strongest_is_strong(strongest.pressure)

  heard.first_where(peak => {
    peak.sample > sample and 10.0 * F64(peak.pressure.abs()) >= F64(strongest.pressure.abs())
  })
}

fn find_echo(heard: [Peak], first: Peak, rate: StepsPerSecond) -> Echo? {
  proved require are_in_time_order(heard), every peak in heard { peak.pressure.abs() > 0.0 }
  claim is_echo(result, heard, first, rate)

  mark = first.sample + steps_within(50, rate)
  first_late = try heard.find_where(peak => peak.sample > mark)
  early =
    heard[..first_late].max_by(peak => peak.pressure.abs()) else panic("the first sound is early")
  late = try heard[first_late..].max_by(peak => peak.pressure.abs())
  ratio = F64(late.pressure.abs()) / F64(early.pressure.abs())
  Echo { delay: late.sample - first.sample, decibels: 20.0 * ratio.log10() }
}

// Keeps what it takes to work out every seat's arrivals and figures.
pub type Meter {
  pub readonly listener: Listener,
  energies: List<Energy>,
  pub readonly rate: StepsPerSecond,
}
  claim @energies.size == @listener.recordings.size
  claim every seat, energy in @energies {
    identical(energy.recording, @listener.recordings[seat])
      and energy.reach == @listener.reach
      and energy.window == 80 * @rate / 1000
  }

pub fn Meter.new(seats: Size, steps: Size, reach: Size, rate: StepsPerSecond) -> Meter {
  claim result.listener.reach == reach, result.rate == rate
  claim result.listener.recordings.size == seats,
    every recording in result.listener.recordings { recording.is_empty() }

  Meter {
    listener: Listener(seats, steps, reach),
    energies: List.filled(seats, Energy(steps, reach, steps_within(80, rate))),
    rate,
  }
}

// Takes the next step's sample at each seat.
pub fn Meter.hear(edit self, pressures: [F32]) {
  spec earlier = old @listener.recordings
  claim @listener.reach == old @listener.reach, @rate == old @rate
  claim @listener.recordings.size == earlier.size
  claim every seat, recording in @listener.recordings {
    identical(recording, earlier[seat] + [pressures[seat]])
  }

  @listener.hear(pressures)
  for seat, edit energy in @energies { energy.hear(pressures[seat]) }
}

// A seat's figures, once every step has been heard. A seat with no arrivals has none.
pub fn Meter.figures(self, seat: Int) -> Figures? {
  require 0 <= seat < @energies.size
  spec recording = @listener.recordings[seat]
  claim are_arrivals(@listener.arrivals(seat), recording, @listener.reach)
  claim are_figures(result, @listener.arrivals(seat), recording, @rate)

  heard = @listener.arrivals(seat)
  first = try next_strong(heard, -1)
  proof first_sound_is_highest_yet(first, heard, recording, @listener.reach)
  Figures {
    first,
    gap: next_strong(heard, first.sample).map(next => next.sample - first.sample),
    echo: find_echo(heard, first, @rate),
    clarity: @energies[seat].clarity(first.sample),
  }
}
