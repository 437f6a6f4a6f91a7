import ./art/animals { Bird, Squirrel }
import ./art/fungi { Fungus }
import ./art/land { Hideout, Land }
import ./art/trees { Trees }
import ./rules/game { Game }
import ./rules/wood { Cache, Patch }

var game = Game(1)

view Page() {
  <main class="light">
    <h1>"The Jays Are Watching"</h1>
    <svg viewBox="0 0 {wood.width} {wood.height}" role="img" aria-label="An autumn wood">
      <Land/>
      <Trees/>
      for cache in Cache.all {
        <g transform="translate({cache.spot.x} {cache.spot.y})"><Hideout cache={cache}/></g>
      }
      for patch in Patch.all {
        for i, kind in @game.patches.growing(patch) key i {
          <g transform="translate({patch.spot.x + i * 26} {patch.spot.y})"><Fungus kind={kind}/></g>
        }
      }
      for jay in @game.jays key jay.name {
        <g transform="translate({jay.perch.x} {jay.perch.y})">
          <Bird name={jay.name} pose={:alert}/>
        </g>
      }
      <g transform="translate({@game.squirrel.x} {@game.squirrel.y})">
        <Squirrel gait={:sitting}/>
      </g>
    </svg>
  </main>
}
