// The panel of reviews that a solved case unlocks.
import ../state/game
import ../words/reviews { Review, Stars }
import ./portrait { Portrait }

pub view Guestbook() {
  live rating = reviews.rate_player(game.progress)

  <section class="panel steady-rows" tabindex="-1">
    <header>
      <h2>"The reviews are in"</h2> if game.case.plus(1) is not none {
        <button class="primary" on.click={game.leaf(1)}>"More visitors"</button>
      }
    </header>
    <div class="reviews">
      for review in reviews.unlocked(
        game.progress,
        game.puzzle,
        game.case.number + 2 * Int(game.case.weather),
      ) {
        <Entry review={review}/>
      }
    </div>
    <div class="yours">
      <Heading title="And you" stars={@rating.stars}/>
      <q>{@rating.opinion}</q>
      <small class="facts">
        "Took {game.progress.hints_taken.with_noun("hint", "hints")}, and missed "
        "{game.progress.missed.size.with_noun("question", "questions")}."
      </small>
    </div>
  </section>
}

view Entry(review: Review) {
  <article style.animation-delay="{120 * Int(review.visitor)}ms">
    <Portrait visitor={review.visitor}/>
    <div>
      <Heading title="The {review.visitor.title}" stars={review.stars}/>
      <q>{review.opinion}</q>
      <small class="facts">{review.facts}</small>
    </div>
  </article>
}

view Heading(title: Str, stars: Stars) {
  <h3>
    {title}
    <span class="stars" role="img" aria-label="{stars} of 5 stars">
      {"★".repeat(stars) + "☆".repeat(5 - stars)}
    </span>
  </h3>
}
