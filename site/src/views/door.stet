// The front door, which has the page's name and the way to other cases.
import icons { Icon }
import widgets/dialog
import ../rules/cases { Weather }
import ../state/game

pub view Door(on.help) {
  <header class="door">
    <h1>"The Doormat Remembers"</h1>
    <nav aria-label="Cases">
      <div class="weathers">
        for weather in Weather.all { <WeatherButton weather={weather}/> }
      </div>
      <div class="leaves">
        <button
          class="icon"
          aria-label="Previous case"
          data-tip="Previous case"
          disabled={game.case.plus(-1) is none}
          on.click={game.leaf(-1)}
        >
          <Icon name={icons.chevron_left}/>
        </button>
        <span class="case">"Case {game.case.number}"</span>
        <button
          class="icon"
          aria-label="Next case"
          data-tip="Next case"
          disabled={game.case.plus(1) is none}
          on.click={game.leaf(1)}
        >
          <Icon name={icons.chevron_right}/>
        </button>
      </div>
      <button
        class="icon"
        aria-label="Start over"
        data-tip="Start this case over"
        on.click={await start_over()}
      >
        <Icon name={icons.brush_cleaning}/>
      </button>
      <button class="icon" aria-label="How to play" data-tip="How to play" on.click={on.help()}>
        <Icon name={icons.circle_question_mark}/>
      </button>
    </nav>
  </header>
}

view WeatherButton(weather: Weather) {
  <button
    aria-pressed={weather == game.case.weather}
    data-tip={difficulty(weather)}
    on.click={game.change_weather(weather)}
  >
    match weather {
      :drizzle => <Icon name={icons.cloud_drizzle}/>
      :shower => <Icon name={icons.cloud_rain}/>
      :downpour => <Icon name={icons.cloud_lightning}/>
    }
    {weather.title}
  </button>
}

table difficulty(weather: Weather) -> Str {
  :drizzle  => "Easy: take one visitor at a time"
  :shower   => "Harder: bring a pencil"
  :downpour => "Hardest: the order of arrival rules prints out"
}

fn start_over() {
  asked_about = game.case
  detail = "This clears the case’s prints, marks, answers and reviews."
  is_sure = await dialog.confirm(
    "Shake out the mat?",
    detail: detail,
    accept: "Shake it out",
    is_destructive: true,
  )

  // Back can change the case while the question is open.
  if is_sure and game.case == asked_about { game.start_over() }
}
