// Puts the slabs' recordings and planes in the order that they're saved in.
part of slab

// Fills in every seat's sample for one step of a round.
fn Setup.merge_step(self, recordings: [Recording], lag: Int, edit row: [F32]) {
  spec first_step = recordings.first()?.round.first_step else 0
  spec depth = recordings.first()?.round.depth else 0
  spec is_ready = @are_complete(recordings, first_step, depth)
    and 0 <= lag < depth
    and (old row).size == @seats.size
  claim if is_ready { @is_heard(row, first_step + lag + 1) }

  for k, recording in recordings {
    invariant if is_ready {
      @has_merged(
        row,
        if k == 0 { 0 } else { @count_before(recordings[k - 1].round.core.end) },
        first_step + lag + 1,
      )
    }

    owned = @microphones_in(recording.round.core)
    heard = recording.samples.chunk(lag, owned.size)
    prove if is_ready {
      every at, sample in heard {
        identical(sample, @pressure(owned[at].cell, first_step + lag + 1))
      }
    } by {
      unfold @is_complete(recording)
      prove identical(heard, table_row(recording.samples, owned.size, lag))
    }

    for at, sample in heard {
      invariant if is_ready {
        @has_merged(row, @count_before(recording.round.core.start) + at, first_step + lag + 1)
      }

      row[owned[at].seat] = sample
    }
  }

  proof if is_ready { unfold @is_heard(row, first_step + lag + 1) }
}

// Adds a row to `samples` for each step of a round, given every slab's recording of it.
pub fn Setup.merge(self, recordings: [Recording], edit samples: List<F32>) {
  spec first_step = recordings.first()?.round.first_step else 0
  spec depth = recordings.first()?.round.depth else 0
  spec is_ready = @are_complete(recordings, first_step, depth)
  claim samples.size >= (old samples).size and identical(samples[..(old samples).size], old samples)
  claim if recordings.is_empty() { identical(samples, old samples) }
  claim if is_ready { @are_heard(samples[(old samples).size..], first_step, depth) }

  (seats, start, steps) = (@seats.size, samples.size, recordings.first()?.round.depth else 0)
  samples.grow_by(steps * seats, 0.0)
  for lag in 0..steps {
    invariant if is_ready {
      every done in 0..lag {
        @is_heard(table_row(samples[start..], seats, done), first_step + done + 1)
      }
    }

    spec was = samples[start..]
    @merge_step(recordings, lag, edit samples[start..].chunk(lag, seats))
    proof if is_ready {
      prove every done in 0..lag {
        identical(table_row(samples[start..], seats, done), table_row(was, seats, done))
      } by {
        tables.other_row_is_kept(was, samples[start..], seats, lag, done)
      }
    }
  }
}

// Writes the cell that's at `place` in each of a block's `count` rows, from word `first` on.
inline fn put_line(
  edit bytes: [u8],
  first: Int,
  count: Int,
  block: [Vector],
  row_size: Int,
  place: Place,
) {
  spec was = old bytes
  claim every at in 0..bytes.size / 4 {
    bytes.le32(4 * at)
      == if first <= at < first + count {
        lane_bits(block, (at - first) * row_size + place.vector, place.lane)
      } else {
        was.le32(4 * at)
      }
  }

  edit line = bytes[4 * first..4 * (first + count)]
  for x in 0..count {
    line.store_le32(4 * x, block[x * row_size + place.vector][place.lane].bits())
  }
}

// Writes some rows of the final field as little-endian floats, with x changing fastest.
pub fn Setup.copy_field(self, field: [Plane], rows: Span, z: Int, edit bytes: [u8]) {
  spec is_ready = field.size == @layout.region.x.end
    and @is_run(field, 0, @steps)
    and 0 <= rows.start <= rows.end <= @layout.region.y.end
    and @layout.region.z.has(z)
  claim if is_ready { @has_put(bytes, rows, z, field.size, field.size, 0) }

  (start, row_size, length) = (@row_start(z, @steps), @layout.row_size, field.size)
  places = List.filled_by(rows.size(), row => @layout.place(rows.start + row))

  // This goes through 16 planes at a time, so as to write whole cache lines.
  var block = List<Vector>(), first = 0
  while first < length {
    invariant 0 <= first <= length
    invariant if is_ready { @has_put(bytes, rows, z, first, first, 0) }

    count = min(16, length - first)
    block.clear()
    for x in 0..count {
      invariant block.size == x * row_size
      invariant if is_ready {
        every at, vector in block {
          identical(vector, @vector(first + at / row_size, z, at % row_size, @steps))
        }
      }

      proof if is_ready {
        read_row_when_ready(self, field[first + x], first + x, z, @steps)
      }

      block.extend(field[first + x][start..start + row_size])
    }

    for plane in field[first + count..].first_items(16) {
      for at in start..start + row_size { plane.prefetch(at) }
    }

    for row, place in places {
      invariant if is_ready { @has_put(bytes, rows, z, first, first + count, row) }

      spec was = bytes
      put_line(edit bytes, row * length + first, count, block, row_size, place)
      proof if is_ready {
        line_is_put(self, was, bytes, block, rows, z, first, count, row)
      }
    }

    first += count
  }
}
