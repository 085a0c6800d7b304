// The two endings, of a single night and of a festival.
import ./choosing
import ./game
import ./play
import ./recap { Figures, Recap }
import ./record
import ./rules/annal { Annal }
import ./rules/chronicle { Chronicle, Totals }
import ./rules/festival { Festival }
import ./rules/story
import ./tree/layout { Tree }

pub view Ending() {
  live chronicle = Chronicle([Annal(play.night)])

  <Recap
    chronicle={@chronicle}
    drawing={Tree(@chronicle, play.night.shape, :night(choosing.single_night_number))}
    file_name="night-{choosing.single_night_number}.png"
    heading={if play.phase == :dawn { "Dawn" } else { "The square goes dark" }}
    summary={story.of_night(play.night)}
    best="Your best is {record.most_coins.with_noun("coin", "coins")}."
  >
    <Figures totals={@chronicle.totals(0)}/>
    <div class="row">
      <button class="primary" on.click={game.welcome_to_another()}>"Another night"</button>
      <button on.click={game.welcome()}>"Same wind again"</button>
    </div>
  </Recap>
}

pub view FestivalEnding(festival: Festival) {
  live chronicle = Chronicle(festival.nights)
  live totals = @chronicle.totals(0)
  live best = record.best_score.map(score => "Your best festival scored {score}.")

  <Recap
    chronicle={@chronicle}
    drawing={Tree(@chronicle, festival.shape, :festival(festival.number))}
    first_chosen={@chronicle.shrine_flame}
    file_name="festival-{festival.number}.png"
    heading={
      if festival.outcome() == :won { "The festival is won" } else { "The festival is lost" }
    }
    summary={story.of_festival(festival)}
    best={@best else "You have yet to win a festival."}
  >
    <Figures totals={Totals { ..@totals, coins: festival.purse }} coins_label="Score"/>
    <p id="takings" class="muted">
      "In festival {festival.number} the stalls paid {@totals.coins.with_noun("coin", "coins")},"
      " and you spent {(@totals.coins - festival.purse).with_commas()}."
    </p>
    <div class="row">
      <button class="primary" on.click={game.begin_festival(festival.number)}>
        "Replay this festival"
      </button>
      <button on.click={game.welcome()}>"Back to the welcome"</button>
    </div>
  </Recap>
}
