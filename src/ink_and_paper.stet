// Ink and paper, which a change leaves alone however like its paint they are.
import ./color { Color }

pub spec fn is_ink(color: Color) -> Bool {
  color.red <= 56 and color.green <= 56 and color.blue <= 56 and are_levels_within(color, 10)
}

pub spec fn is_paper(color: Color) -> Bool {
  color.red >= 224 and color.green >= 224 and color.blue >= 208
}

// A black, gray or white paint can't be told from them.
pub spec fn is_exempt(first_dab: Color) -> Bool {
  is_paper(first_dab) or are_levels_within(first_dab, 16)
}

spec fn are_levels_within(color: Color, limit: Int) -> Bool {
  (Int(color.red) - color.green).abs() <= limit
    and (Int(color.green) - color.blue).abs() <= limit
    and (Int(color.blue) - color.red).abs() <= limit
}
