// The latest moves, so that a head can tell why one of their weeks has changed.
import locale
import widgets/relative_time { RelativeTime }
import ../../src/moves { RecentMove }

pub view RecentMoves(latest: [RecentMove]) {
  if latest.is_empty() { return }
  <h2>"Recent moves"</h2>
  <ul class="list recent-moves">
    for move in latest {
      <li>
        <div>
          <p>"{move.mover} moved " <span lang="ru">"«{move.russian}»"</span> " {route(move)}."</p>
          if not move.handed_to.is_empty() {
            <p class="warning">
              "Some of its words fell to {locale.list(move.handed_to.map(week => "week {week}"))}."
            </p>
          }
          <small>
            <RelativeTime at={move.at} is_past={true}/>
            if move.is_proposed { ", as part of a proposal" }
          </small>
        </div>
      </li>
    }
  </ul>
}

fn route(move: RecentMove) -> Text {
  to = if move.to is some(week) { "to week {week}" } else { "to the waiting list" }
  if move.from is some(week) { "from week {week} {to}" } else { to }
}
