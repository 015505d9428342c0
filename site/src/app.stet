// The Flute Kite's Tune. The rules are in rules/, and the drawings in picture/.
import ./picture/landscape { Landscape }
import ./picture/obstacles { Obstacles }
import ./picture/ribbons { Ribbons }
import ./rules/evenings { Evening }
import ./rules/flight { Flight }
import ./rules/melody { arrange }

live setting = Evening.moon.setting(0)

live course =
  arrange(@setting.tune, @setting.kit, @setting.sky.wind).map(it => Flight(it, @setting.sky))

view Page() {
  <main class="game evening-breeze">
    shown = @course else return
    <div class="stage">
      <div class="world">
        <Landscape dusk={0.0}/>
        <Obstacles air={shown.air}/>
        <svg viewBox="0 0 1600 900" role="img" aria-label="The sky">
          <Ribbons
            ribbons={shown.ribbons}
            notes={shown.tally.melody.notes}
            credited={0}
            clock_ms={0}
          />
        </svg>
      </div>
    </div>
  </main>
}
