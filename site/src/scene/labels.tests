// Where the labels lie in the picture. These need layout, so they run in Chromium.
import test_tabs { BoundingBox, BrowserTab, css, role }
import ../rules/advice { advise }
import ../rules/errand { Errand }
import ../rules/jay { Temper }
import ../rules/recording { Recording }
import ../rules/wood { Cache, Twig }
import ../testing/games { after, at_step, start }
import ../testing/pointer { is_inside }
import ../testing/tabs { choose, load_saved, open_game, open_saved, pass_steps, run }

with test_tabs

fn picture(tab: BrowserTab) -> BoundingBox { tab.bounding_box(role(:img, "An autumn wood")) }

test "each hiding place shows its name, and the Stump's two counts are in the picture" {
  set_time_limit(120s)
  tab = open_game()
  tab.resize(each(390, 1280), 800)
  run(tab, ["Pick in the moss", "Treetop"])
  pass_steps(tab, 31)
  run(tab, ["Treetop"])
  choose(tab, "Stump", "Hide 2 dry")
  run(tab, ["Pick in the ferns"])
  choose(tab, "Stump", "Hide 3 damp, to rot tonight")
  expect tab.texts(css("#stock-stump b")) == ["2", "3 damp"]
  expect is_inside(tab.bounding_box(css(".tag[data-cache=stump]")), picture(tab))
  for cache in Cache.all { expect tab.is_visible(css(".place", text: cache.label)) }
}

test "on a phone, a twig shows its name while the coach is naming it" {
  set_time_limit(120s)
  tab = open_game()
  tab.resize(390, 800)
  name = css(".name", text: "Treetop")
  run(tab, ["Pick in the moss", "Treetop"])
  expect not tab.is_visible(name)
  pass_steps(tab, 18)
  expect tab.has_text(css("#coach"), "dry on the Treetop") and tab.is_visible(name)
  expect not tab.is_visible(css(".name", text: "Birch Twig"))
  run(tab, ["Treetop"])
  expect not tab.is_visible(name)
}

// The jays that saw it have their portraits under the label. In a wily autumn, all three doubt it.
fn with_both_counts(cache: Cache, temper: Temper) -> Recording {
  var errands: List<Errand> = [:pick(:moss), :tend(:treetop)]
  errands.grow_by(18, :wait)
  errands.extend([:tend(:treetop), :pick(:clover)])
  var recording = after(start(temper), errands)
  if temper == :wily {
    recording = at_step(after(at_step(recording, 120), [:visit(cache, :pretend)]), 176)
  }

  after(recording, [:visit(cache, :hide(:dry)), :visit(cache, :hide(:damp))])
}

fn with_coach_naming(twig: Twig, temper: Temper) -> Recording {
  var recording = after(start(temper), [:pick(:clover), :tend(twig)])
  while advise(recording.replay()) != :fetch(twig) { recording.steps.push(:wait) }
  recording
}

// How much of a drawing is under these boxes, from 0 to 1.
fn share_covered(drawing: BoundingBox, covers: [BoundingBox]) -> F64 {
  area = covers.sum(it => {
    across = min(it.x + it.width, drawing.x + drawing.width) - max(it.x, drawing.x)
    down = min(it.y + it.height, drawing.y + drawing.height) - max(it.y, drawing.y)
    max(across, 0.0) * max(down, 0.0)
  })

  area / (drawing.width * drawing.height)
}

// From a small phone to a large screen, and on each side of where the layout changes.
const window_widths = [360, 390, 575, 576, 652, 653, 895, 896, 1280, 1920]

// Each label is measured in a game in which it's at its largest, so any two are clear at once.
test "every label is named, inside the picture, and clear of the others and of the places" {
  set_time_limit(480s)
  temper = each(:plain, Temper.wily)
  tab = open_saved(start(temper))
  var measured = Map<Int, List<BoundingBox>>()
  cases = Cache.all.map(cache => (cache.label, with_both_counts(cache, temper), 2))
    + Twig.all.map(twig => (twig.label, with_coach_naming(twig, temper), 0))
  for (name, recording, counts) in cases {
    load_saved(tab, recording)
    tag = "[aria-label='{name}'] .tag"
    expect tab.count(css("{tag} b")) == counts
    expect tab.count(css("{tag} .doubter")) == if temper == :wily and counts > 0 { 3 } else { 0 }
    for width in window_widths {
      tab.resize(width, 1000)
      (label, frame) = (tab.bounding_box(css(tag)), picture(tab))
      covers = tab.bounding_boxes(css(".tag, .suspects > *, .wily"))
      expect tab.bounding_boxes(css(".tag, .suspects > *, .callout"))
        .all(it => is_inside(it, frame))
      for drawing in tab.bounding_boxes(css("[data-hideout]")) {
        expect share_covered(drawing, covers) < 0.35
      }

      expect is_inside(tab.bounding_box(css("{tag} span", text: name)), label)
      expect tab.bounding_boxes(css(".patch")).all(patch => not patch.overlaps(label))
      edit others = measured.get_or_insert(width, [])
      parts = tab.bounding_boxes(css("{tag}, {tag} .suspects > *"))
      expect others.all(other => parts.all(part => not other.overlaps(part)))
      others.extend(parts)
    }
  }
}

test "a menu is no wider for listing three jays" {
  tab = open_saved(with_both_counts(:stone, :wily))
  tab.resize(1280, 800)
  tab.click("Stone")
  expect tab.count(css(".belief")) == 3 and tab.bounding_box(role(:menu)).width < 300.0
}
