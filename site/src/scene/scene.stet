// The picture of the wood, with the buttons that lie over it.
import ../art/animals { Squirrel }
import ../art/land { Hideout, Land }
import ../art/trees { Trees }
import ../play
import ../rules/wood { Cache, Patch, Twig }
import ../words
import ./callouts { Callouts }
import ./crop { Armful, Growing, Hanging }
import ./frame { At, Mover }
import ./jays { Gaze, JayInWood }
import ./posture
import ./sky { Air, Sky, Sunlight }
import ./targets { Targets }

pub view Scene() {
  <div class="scene">
    <svg
      viewBox="0 {frame.top} {frame.width} {frame.height + frame.verge}"
      preserveAspectRatio="xMidYMin slice"
      role="img"
      aria-label="An autumn wood"
    >
      <Sky/>
      <Land/>
      <Trees><Sunlight/></Trees>
      for cache in Cache.all {
        <At spot={cache.spot} data-hideout={cache.name}><Hideout cache={cache}/></At>
      }
      for jay in play.game.jays key jay.name { <Gaze jay={jay}/> }
      <Route/>
      for patch in Patch.all { <Growing patch={patch}/> }
      for twig in Twig.all { <Hanging twig={twig}/> }
      <Mover
        id="squirrel"
        x={play.game.squirrel.x}
        y={play.game.squirrel.y}
        faces_left={posture.faces_left}
      >
        <Squirrel gait={posture.gait}><Armful/></Squirrel>
      </Mover>
      for jay in play.game.jays key jay.name {
        <JayInWood
          jay={jay}
          squirrel={play.game.squirrel}
          squirrel_faces_left={posture.faces_left}
        />
      }
      <Air/>
    </svg>
    if play.game.temper == :wily { <p class="wily">{words.title(:wily)}</p> }
    <Targets/>
    <Callouts/>
  </div>
}

// The way to the errand that the player is thinking of, with a dot for each step.
view Route() {
  errand = play.considered else return
  plan = play.plan_for(errand)
  points = plan.route.map(spot => "{spot.x},{spot.y}").join(" ")

  <g class="route">
    <polyline points="{plan.start.x},{plan.start.y} {points}"/>
    for spot in plan.route { <circle cx={spot.x} cy={spot.y} r="5"/> }
  </g>
}
