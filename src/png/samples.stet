// Converts between a row of a file's samples and a row of pixels.
//
// With 16 bits to a sample, the high bytes go in `pixels` and the low bytes in `fine`. Otherwise
// `fine` isn't used.
import ../color { Color, Pixel }
import ./header { Header }
import ./problem { Problem }

// The bodies of the PLTE and tRNS chunks, which are empty if the file has none.
pub data Tables { palette: [u8], transparency: [u8] }

pub simd fn unpack(
  samples: [u8],
  header: Header,
  tables: Tables,
  edit pixels: [Pixel],
  edit fine: [Pixel],
) {
  match (header.color_type, header.depth) {
    (:rgb, 8) if tables.transparency.is_empty() => for x in 0..pixels.size {
      pixels[x] = Color(samples[3 * x], samples[3 * x + 1], samples[3 * x + 2]).pixel()
    }
    (:rgba, 8) => for x in 0..pixels.size { pixels[x] = samples.load_le32(4 * x) }
    (:indexed, _) => for x in 0..pixels.size {
      pixels[x] = tables.look_up(sample_at(samples, x, header))
    }
    else => for x in 0..pixels.size {
      levels = levels_at(samples, x, header, tables)
      pixels[x] = pixel_of(levels, 8)
      if header.is_deep() { fine[x] = pixel_of(levels, 0) }
    }
  }
}

fn Tables.look_up(self, index: Size) -> Pixel {
  [red, green, blue] = @palette.slice(3 * index, 3 * index + 3) else fail Problem.bad_pixels
  Color(red, green, blue).pixel(@transparency.get(index) else 255)  // The rest are opaque.
}

// Returns a pixel's red, green, blue and alpha, each stretched to 16 bits.
fn levels_at(samples: [u8], x: Size, header: Header, tables: Tables) -> [u16; 4] {
  channels = header.color_type.channels
  stretch = 0xffff / ((1 << header.depth) - 1)
  var levels = [u16(0); 4], is_transparent = true
  for channel in 0..Int(channels) {
    sample = sample_at(samples, x * channels + channel, header)
    levels[channel] = u16(sample * stretch)
    if tables.transparency.be16(2 * channel) != sample { is_transparent = false }
  }

  alpha: u16 = if header.color_type.has_alpha {
    levels[channels - 1]
  } else if is_transparent {
    0
  } else {
    0xffff
  }

  if header.color_type.is_gray { return [levels[0], levels[0], levels[0], alpha] }
  [levels[0], levels[1], levels[2], alpha]
}

fn sample_at(samples: [u8], index: Size, header: Header) -> u16 {
  if header.is_deep() { return samples.load_be16(2 * index) }
  bit = index * header.depth
  u16((Int(samples[bit / 8]) >> (8 - header.depth - bit % 8)) & ((1 << header.depth) - 1))
}

fn pixel_of(levels: [u16; 4], lowest_bit: Int) -> Pixel {
  var pixel: Pixel = 0
  for channel, level in levels { pixel |= u32(u8.wrap(level >> lowest_bit)) << (8 * channel) }
  pixel
}

pub simd fn pack(pixels: [Pixel], fine: [Pixel], header: Header, edit samples: [u8]) {
  require header.color_type is :rgb | :rgba

  channels = Int(header.color_type.channels)
  match (header.color_type, header.depth) {
    (:rgb, 8) => for x, pixel in pixels {
      for channel in 0..3 { samples[3 * x + channel] = u8.wrap(pixel >> (8 * channel)) }
    }
    (:rgba, 8) => for x, pixel in pixels { samples.store_le32(4 * x, pixel) }
    else => for x, pixel in pixels {
      for channel in 0..channels {
        at = 2 * (x * channels + channel)
        samples[at] = u8.wrap(pixel >> (8 * channel))
        samples[at + 1] = u8.wrap(fine[x] >> (8 * channel))
      }
    }
  }
}
