// The planner's own count for a line.
import ../rules/line { Line }

// Says whose count a line buys, if she has set one, and gives the other beside it.
pub view CountNote(line: Line) {
  own = line.own_count else return
  pages = line.needed.with_commas()

  if line.count == own {
    <small class="own-count">
      <b>"Your count"</b>" is {own.with_commas()}. The page's is {pages}."
    </small>
  } else {
    <small class="own-count owed">
      "Your count of {own.with_commas()} is too few for the work and the headroom, so this buys the page's {pages}."
    </small>
  }
}
