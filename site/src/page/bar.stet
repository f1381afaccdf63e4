// A bar in the species' colors, with its figure beside it.
import ../rules/species { Species }

// Each part is a species and its width, and the figure is their sum. `doubt` is where to put a
// mark. All are percentages.
pub view Bar(parts: [(Species, Int)], doubt: Int? = none) {
  <span class="trust">
    <span class="track">
      for (species, width) in parts key species {
        <span class="fill of-{species.name}" style.width="{width}%"></span>
      }
      if doubt is some(mark) { <span class="doubt" style.left="{mark}%"></span> }
    </span>
    <span class="figure">"{parts.sum(((_, width)) => width)}%"</span>
  </span>
}
