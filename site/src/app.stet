// A game in which a squirrel dries and hides mushrooms, while jays remember what they see.
import widgets/toasts
import widgets/tooltips
import ./ending/ending { Ending }
import ./panels/coach { Coach }
import ./panels/diary { Diary }
import ./panels/forecast { Forecast }
import ./panels/pantry { Pantry }
import ./panels/paws { Paws }
import ./panels/watchers { Watchers }
import ./play
import ./scene/scene { Scene }

view Page() {
  <main class="light">
    <header><h1>"The Jays Are Watching"</h1></header>
    if play.game.is_over() { <Ending/> } else { <Autumn/> }
    <tooltips.Tooltips delay={120ms}/>
    <toasts.ToastList/>
  </main>
}

view Autumn() {
  <div class="autumn">
    <div class="stage"><Forecast/><Scene/><Coach/></div>
    <aside><Paws/><Pantry/><Watchers/><Diary/></aside>
  </div>
}
