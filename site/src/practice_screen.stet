// Flash cards for one week's words and phrases. Nothing here is saved.
import random
import ../../share/russian
import ../../src/course
import ./layout { Shell }
import ./plan { Plan }
import ./weeks { Week }

data Card { text: Text, meaning: Text }

view PracticeScreen(number: Int) at "/weeks/{number}/practice" in Shell {
  live sent = await Server.course.get()

  <title>"Practice week {number}"</title>
  <header>
    <h1>"Practice week {number}"</h1>
    <a class="button" href="/weeks/{number}">"Back to the week"</a>
  </header>
  if @sent.phrases.any(phrase => phrase.week == number) {
    <Deck key={number} cards={cards_for(Week(Plan(@sent), number))}/>
  } else {
    <p class="empty">"There's nothing to practice in that week."</p>
  }
}

fn cards_for(week: Week) -> List<Card> {
  week.new_words.map(new => Card { text: new.word.spelling, meaning: new.word.meaning })
    + week.phrases.map(it => Card { text: it.wording.russian, meaning: it.wording.meaning })
}

view Deck(cards: List<Card>) {
  var left = cards
  var is_turned = false

  // A card that wasn't known goes to the back, so the deck ends only when all have been.
  fn answer(was_known: Bool) {
    card = @left.remove(0)
    if not was_known { @left.push(card) }
    @is_turned = false
  }

  fn shuffle() {
    var shuffler = random.new(Random.below(1_000_000))
    @left = cards
    shuffler.shuffle(edit @left)
  }

  <div class="card stack flash-card">
    <progress aria-label="Cards known" value={cards.size - @left.size} max={cards.size}></progress>
    if @left.first() is some(card) {
      <small class="muted">"{@left.size.with_noun("card", "cards")} to go"</small>
      <h2>{card.meaning}</h2>
      <div class="answer" aria-live="polite">
        if @is_turned {
          <p lang="ru">{card.text}</p>
          <p class="sound">{russian.in_turkish_letters(card.text)}</p>
        } else {
          <p class="muted">"Say it aloud in Russian."</p>
        }
      </div>
      <div class="row">
        if @is_turned {
          <button on.click={answer(false)}>"Ask me again"</button>
          <button class="primary" autofocus on.click={answer(true)}>"I knew it"</button>
        } else {
          <button class="primary" autofocus on.click={@is_turned = true}>"Show the Russian"</button>
        }
      </div>
    } else {
      <div class="answer"><p lang="ru">"Молодец!"</p><p>"Well done. You knew them all."</p></div>
      <div class="row">
        <button autofocus on.click={shuffle()}>"Shuffle and start again"</button>
      </div>
    }
  </div>
}
