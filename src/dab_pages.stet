// Reads the pages that a recipe's dabs are on.
import cores
import ./dabs { Excerpt }
import ./fallback { try_bands }
import ./messages { Refusal }
import ./picture { Picture }
import ./plan { Palette }
import ./png/png
import ./png/problem { Problem }
import ./recipe { Recipe, Spot }
import ./scans { OpenScan, read_scan }
import ./streamed

// The bands are tried on all cores. Any page that needs reading whole is then read in its turn.
pub fn pick_palette(recipe: Recipe, scans: Path) -> Palette {
  excerpts = Map.of_pairs(cores.map(recipe.spots_by_page().entry_list(), entry => {
    (entry.key, try_bands(:pick_dabs, () => stream_excerpt(scans, entry.key, entry.value)))
  }))

  dabs.palette_of(recipe, (name, spots) => match excerpts.get(name) {
    some(some(excerpt)) => excerpt
    else => Excerpt.of(read_for_dabs(scans, name), spots)
  })
}

fn stream_excerpt(scans: Path, name: Str, spots: [Spot]) -> Excerpt {
  scan = OpenScan(scans, name)
  excerpt = streamed.excerpt((at, edit into) => scan.file.read_at(at, edit into), spots)
  scan.fail_if_changed()
  excerpt
}

fn read_for_dabs(scans: Path, name: Str) -> Picture {
  scan = png.decode(read_scan(scans, name)) catch Problem(problem) {
    fail Refusal { message: "can't take a dab from {name}: {problem}" }
  }

  scan.picture
}
