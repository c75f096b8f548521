// Converts between a row of a file's samples and a row of pixels.
import ../color { Color, Pixel }
import ./header { ColorType, Header }

pub simd fn unpack(samples: [u8], header: Header, edit pixels: [Pixel]) {
  match header.color_type {
    :rgb => for x in 0..pixels.size {
      pixels[x] = Color(samples[3 * x], samples[3 * x + 1], samples[3 * x + 2]).pixel()
    }
    :rgba => for x in 0..pixels.size { pixels[x] = samples.load_le32(4 * x) }
  }
}

pub simd fn pack(pixels: [Pixel], header: Header, edit samples: [u8]) {
  match header.color_type {
    :rgb => for x, pixel in pixels {
      for channel in 0..3 { samples[3 * x + channel] = u8.wrap(pixel >> (8 * channel)) }
    }
    :rgba => for x, pixel in pixels { samples.store_le32(4 * x, pixel) }
  }
}
