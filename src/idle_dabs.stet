// Finds the dabs that can't do what the author meant them to.
import ./color { Color }
import ./plain
import ./plan { Palette, Plan }
import ./recipe { Mistake, Recipe }

// A dab that's meant to change, which is an old one, or in a swap a new one too.
type Source { line_number: Size, color: Color }

// Fails at the earliest dab that another line contradicts.
pub fn refuse_conflicts(recipe: Recipe, palette: Palette) {
  for Source { line_number, color } in sources_by_line(recipe, palette) {
    if palette.protected.has(color) {
      message = "{color} is also protected, so this dab can't change anything"
      fail Mistake { line_number, message }
    }

    if palette.is_swap and palette.old_dabs.has(color) and palette.new_dabs.has(color) {
      fail Mistake { line_number, message: "{color} is dabbed for both sides of the swap" }
    }
  }
}

// There's one for each dab whose own color a box would leave as it is.
pub fn warnings(recipe: Recipe, palette: Palette, plan: Plan) -> List<Mistake> {
  sources_by_line(recipe, palette)
    .filter(source => plain.recolored(source.color.pixel(), plan) == source.color.pixel())
    .map(source => Mistake { line_number: source.line_number, message: "this dab changes nothing" })
}

fn sources_by_line(recipe: Recipe, palette: Palette) -> List<Source> {
  dabs = if palette.is_swap { recipe.old_dabs + recipe.new_dabs } else { recipe.old_dabs }
  colors = palette.old_dabs + palette.new_dabs
  List
    .filled_by(dabs.size, i => Source { line_number: dabs[i].line_number(), color: colors[i] })
    .sorted_by(source => source.line_number)
}
