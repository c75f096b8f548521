// The kinds of paint. A paint's first dab decides its kind, and that decides how it's measured.
import ./color { Color }
import ./geometry { is_faint }
import ./ink_and_paper { Clearance }

// The last two are the exempt paints, which may take ink or paper along.
pub type Kind =
  | vivid  // It has plenty of tint, like most coats.
  | muted  // It has a hue but little tint, like lavender or sage.
  | cream  // It's as light as paper, but has plenty of tint.
  | gray   // It has too little tint to be told from a gray or from paper, so it has no hue.

pub fn Kind.of(first_dab: Color) -> Kind {
  kind_for(is_faint(first_dab), is_exempt: Clearance.of(first_dab) is none)
}

table kind_for(has_faint_dab: Bool, is_exempt: Bool) -> Kind {
  false | false => :vivid
  true  | false => :muted
  false | true  => :cream
  true  | true  => :gray
}

test Kind.of {
  Color(192, 48, 42)   => :vivid
  Color(200, 192, 224) => :muted
  Color(160, 160, 143) => :muted
  Color(255, 255, 208) => :cream
  Color(160, 160, 144) => :gray
  Color(250, 243, 225) => :gray
}
