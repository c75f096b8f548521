// How far the vector loops have got, in terms of single levels.
part of wavefront

// What Paeth's filter stores for one level of a padded row.
spec fn difference(row: [Pixel], above: [Pixel], x: Int, channel: Int) -> u8 {
  at = margin + x
  level_at(row, at, channel) -% meaning.guess(
    4,
    level_at(row, at - 1, channel),
    level_at(above, at, channel),
    level_at(above, at - 1, channel),
  )
}

spec fn has_differences(
  stored: [u8],
  row: [Pixel],
  above: [Pixel],
  end: Int,
  channels: Channels,
) -> Bool {
  channels * end <= stored.size and every x in 0..end {
    every channel in 0..channels {
      stored[channels * x + channel] == difference(row, above, x, channel)
    }
  }
}

spec fn mask_if(is_used: Bool) -> u8 {
  if is_used { 0xff } else { 0 }
}

spec fn Uses.is_for(self, filter: Filter, k: Int) -> Bool {
  require 0 <= k < 4 * lanes

  @left[k] == mask_if(filter is :left | :average | :paeth)
    and @above[k] == mask_if(filter is :above | :average | :paeth)
    and @corner[k] == mask_if(filter is :paeth)
    and @average[k] == mask_if(filter is :average)
}

spec fn Uses.are_for(self, row_filters: [Filter]) -> Bool {
  every k in 0..4 * lanes { @is_for(row_filters.get(k / 4) else :unfiltered, k) }
}

// What `undo` was given.
spec data Job {
  filters: List<Filter>,
  stored: List<u8>,
  above: List<Pixel>,
  width: Size,
  channels: Channels,
}

spec fn Job.difference(self, lane: Int, x: Int, channel: Int) -> u8 {
  if x < 0 {
    0
  } else {
    @stored.get(line_start(lane, @width, @channels) + 1 + @channels * x + channel) else 0
  }
}

// One level of the answer. Lane -1 is the row above, and past a row's end this is the loop's junk.
spec fn Job.level(self, lane: Int, x: Int, channel: Int) -> u8 {
  decreases max(lane + x + 2, 0)

  if x < 0 { return 0 }
  if lane < 0 { return level_at(@above, margin + x, channel) }
  @difference(lane, x, channel) +% meaning.guess(
    Int(@filters.get(lane) else :unfiltered),
    @level(lane, x - 1, channel),
    @level(lane - 1, x, channel),
    @level(lane - 1, x - 1, channel),
  )
}

spec fn Job.has_pixel(self, pixel: Pixel, lane: Int, x: Int) -> Bool {
  (@channels == 4 or x < 0 or alpha_of(pixel) == 255)
    and every channel in 0..@channels { byte_of(pixel, channel) == @level(lane, x, channel) }
}

// Whether the top lane is about to restore its pixel x.
spec fn Front.is_at(self, x: Int, job: Job) -> Bool {
  every lane in 0..lanes {
    every channel in 0..job.channels {
      @left[4 * lane + channel] == job.level(lane, x - lane - 1, channel)
        and @corner[4 * lane + channel] == job.level(lane - 1, x - lane - 1, channel)
    }
  }
}

// Whether the rows have all that's behind the front, from the black pixel in their margins.
spec fn Job.is_done_until(self, front: Int, rows: [Pixel]) -> Bool {
  every lane in 0..lanes {
    every x in -1..front - lane { @has_pixel(pixel_in(rows, lane, x, @width), lane, x) }
  }
}

spec fn pixel_in(rows: [Pixel], lane: Int, x: Int, width: Size) -> Pixel {
  rows.get(row_start(lane, width) + margin + x) else 0
}

proof fn a_lane_is_restored(job: Job, rows: [Pixel], lane: Int) {
  require 0 <= lane < job.filters.size <= lanes, rows.size == row_start(lanes, job.width)
  require job.is_done_until(job.width + lanes - 1, rows), job.above.size >= margin + job.width
  require line_start(lanes, job.width, job.channels) <= job.stored.size
  require job.stored.get(line_start(lane, job.width, job.channels)) == u8(Int(job.filters[lane]))

  spec row = unpadded(padded_row(rows, lane, job.width), job.width)
  spec above =
    unpadded(if lane == 0 { job.above } else { padded_row(rows, lane - 1, job.width) }, job.width)
  spec line = line_at(job.stored, lane, job.width, job.channels)
  claim is_padded(padded_row(rows, lane, job.width), job.width, job.channels)
  claim stores_row(line, row, above, job.channels)

  prove row.size == job.width
    and above.size == job.width
    and line.size == 1 + job.channels * job.width
  prove job.has_pixel(pixel_in(rows, lane, -1, job.width), lane, -1)
  prove every x in 0..job.width { row[x] == pixel_in(rows, lane, x, job.width) }
  prove every x in -1..job.width {
    every channel in 0..job.channels {
      level_at(row, x, channel) == job.level(lane, x, channel)
        and level_at(above, x, channel) == job.level(lane - 1, x, channel)
    }
  }
}

proof fn a_job_is_finished(job: Job, before: [Pixel], rows: [Pixel]) {
  require job.filters.size <= lanes, rows.size == row_start(lanes, job.width)
  require can_restore(before, job.filters, job.stored, job.above, job.width, job.channels)
  require job.is_done_until(job.width + lanes - 1, rows)
  claim are_restored(rows, job.filters.size, job.stored, job.above, job.width, job.channels)

  prove every count in 0..=job.filters.size {
    are_restored(rows, count, job.stored, job.above, job.width, job.channels)
  } by {
    if count > 0 { a_lane_is_restored(job, rows, count - 1) }
  }
}
