// Tells the player their best on this tune, whenever the sheet has something else.
import icons { Icon }
import ./focus
import ./game

pub view BestLine() {
  if game.best is some(best) and game.lyric != best.lyric {
    <div class="best">
      <p>"Your best: {best.describe(game.puzzle.par())}"</p>
      <button
        type="button"
        class="small"
        on.click={
          game.bring_back_best()
          focus.to_finale()
        }
      >
        <Icon name={icons.history}/>"Bring it back"
      </button>
    </div>
  }
}
