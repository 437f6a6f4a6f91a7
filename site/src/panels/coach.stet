// A line of advice, which teaches the game as it's played.
import icons { Icon }
import ../play
import ../rules/advice { Advice }
import ../rules/jay { Temper }
import ../rules/winter { winter_days }

pub view Coach() {
  <p id="coach" class.urgent={play.advice is :rescue(_, _) | :rescue_next(_, _) | :protect(_, _)}>
    <Icon name={icons.lightbulb}/>
    <span>{explain(play.advice, play.game.temper)}</span>
  </p>
}

fn explain(advice: Advice, temper: Temper) -> Text {
  match advice {
    :begin => "Hide {winter_days} days of food from the jays. Click some mushrooms to pick them. Time passes only when you move."
    :rescue(jay, cache) =>
      "{jay.label} is flying to the {cache.label}! Dig up your store, if you can get there first."
    :rescue_next(jay, cache) =>
      "{jay.label} will try the {cache.label} next! Dig up your store, if you can get there first."
    :protect(jay, cache) if temper == :wily => "{jay.label} is after your store at the {cache.label}. Move it, or be seen pretending to bury more at a place that {jay.label} doesn't doubt."
    :protect(jay, cache) => "{jay.label} is after your store at the {cache.label}. Move it, or be seen pretending to bury more somewhere else."
    :beat_winter => "Winter is nearly here. You'll put away what's dry in your paws as it comes. Nothing damp or hanging will count."
    :use_rain =>
      "Jays shut their eyes in the rain. This is the time to hide things, or to move them."
    :beat_shower =>
      "A shower is coming, and will soak whatever is hanging. Take down all that's dry."
    :expect_shower => "A shower is coming, and will soak whatever is hanging."
    :shake_off(jay) => "{jay.label} is tailing you. To shake off a tail, pretend to bury some at an empty place that it doesn't doubt. Then hide the real ones."
    :hide if temper == :wily =>
      "Hide your dry mushrooms. A green label means that no jay would believe a burial there."
    :hide =>
      "Hide your dry mushrooms. A green label means that no jay will be looking when you get there."
    :fetch(twig) => "There's something dry on the {twig.label}. Click there to take it down."
    :hang => "Damp mushrooms won't keep. Hang them on a sunny twig, which has a yellow label."
    :pick => "Pick some more mushrooms, or wait a while."
  }
}
