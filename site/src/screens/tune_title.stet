// Show any title that a player wrote with this. Accents can be piled up without end, so it keeps
// them to the title's own lines.
import ../rules/tunes { Tune }

// The ending follows the closing quote, and stays on its line.
pub view TuneTitle(tune: Tune, is_quoted: Bool = false, ending: Str = "", ...bdi) {
  <bdi class="fenced" ...>
    // A title may run from right to left, and its quotes mustn't turn with it.
    if is_quoted { "“" <bdi>{tune.title}</bdi> "”{ending}" } else { "{tune.title}" }
  </bdi>
}
