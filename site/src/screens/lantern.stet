import ../journal
import ../rules/choice { Choice }

// A silk lantern, as they make them in Hội An.
pub view LanternIcon(is_lit: Bool) {
  <svg class="lantern" class.lit={is_lit} viewBox="0 0 16 24" aria-hidden="true">
    <path class="silk" d="M5 4h6q9 7 0 14h-6q-9-7 0-14Z"/>
    <path class="ribs" d="M6.5 4q-4 7 0 14M9.5 4q4 7 0 14"/>
    <path class="frame" d="M8 0v3M5 3.5h6M5 18.5h6M8 19v5"/>
  </svg>
}

// The most that have been lit by a flight of this evening or tune.
pub view Won(choice: Choice, id: HtmlName) {
  live count = journal.lanterns_for(choice)

  <span id={id} class="won" role="img" aria-label="{@count} of 3 lanterns">
    for place in 0..3 { <LanternIcon is_lit={place < @count}/> }
  </span>
}
