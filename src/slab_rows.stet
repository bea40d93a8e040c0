// The three things that a round does to a plane's rows: step them, record them and copy them.
part of slab

// Some vectors of plane `x`, which will be needed soon.
data Upcoming { x: Int, vectors: Span }

// Works out the next sheet's rows, and leaves the pulse to the caller.
inline fn Setup.advance_sheet(
  self,
  front: [Vector],
  edit plane: [Vector],
  back: [Vector],
  x: Int,
  rows: Span,
  step: Int,
  upcoming: [Vector],
) {
  spec is_ready = @can_advance(front, old plane, back, x, rows, step)
  claim if is_ready { @has_stepped(old plane, plane, x, rows, step) }

  (now, start) = (@row_start(rows.start, step), @row_start(rows.start, step + 1))
  (below, end) = (now - @layout.row_size, start + rows.size() * @layout.row_size)
  row_starts = @layout.row_starts_at(x)[rows.start..rows.end]
  (in_front, behind) = (front[now..], back[now..])
  spec was = plane
  plane.edit_split(max(below, start), (low, high) => {
    if now < start {
      band = Band { row_starts, now: low[below..], front: in_front, back: behind, upcoming }
      advance_band(@layout, band, edit high[..end - start])
      proof if is_ready {
        whole_band_is_right(self, band, front, was, back, x, rows, step)
      }
    } else {
      band = Band { row_starts, now: high, front: in_front, back: behind, upcoming }
      advance_band(@layout, band, edit low[start..end])
      proof if is_ready {
        whole_band_is_right(self, band, front, was, back, x, rows, step)
      }
    }
  })
}

// Every slab whose halo holds the source has to sound it.
inline fn Setup.sound(self, edit plane: [Vector], x: Int, rows: Span, step: Int) {
  claim if step >= 0 { @has_sounded(old plane, plane, x, rows, step) }

  if x == @source.x and step < @pulse.size and rows.has(@source.z) {
    place = @layout.place(@source.y)
    at = @row_start(@source.z, step + 1) + place.vector
    proof if step >= 0 {
      offset_finds_vector(self, rows, (step + 1) % 2, @source.z, place.vector)
    }

    plane[at][place.lane] += @pulse[step]
  }
}

// Does one step for some rows of plane `x`.
inline fn Slab.advance_rows(
  edit self,
  setup: Setup,
  x: Int,
  rows: Span,
  step: Int,
  soon: Upcoming,
) {
  claim if (old self).can_advance(setup, x, rows, step) {
    @has_advanced(setup, old self, x, rows, step)
  }

  @planes.edit_item(x - @first, (fronts, plane, backs) => {
    upcoming: [Vector] = if backs.get(soon.x - x - 1) is some(far) {
      far[soon.vectors.start..soon.vectors.end]
    } else {
      []
    }

    (front, back) = (fronts[fronts.size - 1], backs[0])
    spec was = plane
    setup.advance_sheet(front, edit plane, back, x, rows, step, upcoming)
    spec stepped = plane
    setup.sound(edit plane, x, rows, step)
    proof if setup.can_advance(front, was, back, x, rows, step) {
      rows_have_advanced(setup, was, stepped, plane, x, rows, step)
    }
  })
}

// Reads the seats that are in some rows of plane `x`, which have just had a step. `samples` is that
// step's row of the recording.
inline fn Slab.record(
  self,
  setup: Setup,
  core: Span,
  x: Int,
  rows: Span,
  step: Int,
  edit samples: [F32],
) {
  spec is_ready = 0 <= core.start <= x < core.end <= setup.layout.region.x.end
    and step >= 0
    and (old samples).size == setup.owned(core)
    and setup.is_plane(@plane(x))
    and every z in rows.start..rows.end {
      identical(@row(setup, x, z), setup.row_after(x, z, step + 1))
    }

  claim if is_ready { setup.is_recorded(core, x, rows, step, old samples, samples) }

  skipped = setup.microphones_before[x] - setup.microphones_before[core.start]
  for index, microphone in setup.microphones_in(Span { start: x, end: x + 1 }) {
    invariant if is_ready {
      every other, sample in samples {
        cell = setup.microphones[setup.count_before(core.start) + other].cell
        identical(
          sample,
          if skipped <= other < skipped + index and rows.has(cell.z) {
            setup.pressure(cell, step + 1)
          } else {
            (old samples)[other]
          },
        )
      }
    }

    if rows.has(microphone.cell.z) {
      at = setup.row_start(microphone.cell.z, step + 1) + microphone.place.vector
      proof if is_ready {
        read_when_ready(setup, @plane(x), x, microphone.cell.z, microphone.place.vector, step + 1)
      }

      samples[skipped + index] = @planes[x - @first][at][microphone.place.lane]
    }
  }
}

// Copies these rows of both sheets.
inline fn Setup.copy_rows(self, from: [Vector], edit to: [Vector], rows: Span) {
  spec is_ready = @is_plane(old to) and 0 <= rows.start <= rows.end <= @layout.region.z.end
  claim if is_ready {
    @is_plane(to) and every z in 0..@layout.region.z.end {
      identical(@row(to, z), @row(if rows.has(z) { from } else { old to }, z))
    }
  }

  for sheet in 0..2 {
    invariant if is_ready { @has_copied_sheets(from, old to, to, rows, sheet) }

    spec was = to
    (start, end) = (@row_start(rows.start, sheet), @row_start(rows.end, sheet))
    to[start..end].copy_from(from[start..end])
    proof if is_ready { sheet_is_copied(self, from, old to, was, to, rows, sheet) }
  }
}

// Copies some rows from each of these planes to the one that's `shift` further back.
fn Slab.copy_rows(edit self, setup: Setup, planes: Span, rows: Span, shift: Int) {
  spec is_ready = setup.are_planes(old @planes)
    and 0 <= rows.start <= rows.end <= setup.layout.region.z.end
    and shift.abs() >= planes.end - planes.start
  claim if is_ready {
    @has_copied(setup, old self, planes.start, planes.end, rows, shift)
  }

  for x in planes.start..planes.end {
    invariant if is_ready { @has_copied(setup, old self, planes.start, x, rows, shift) }

    @planes.edit_two(
      x - @first,
      x + shift - @first,
      (from, to) => setup.copy_rows(from, edit to, rows),
    )
  }
}
