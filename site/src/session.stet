// The roost that's open, and how its game stands. playing.stet and history.stet change that.
import ./address
import ./clashes { all_clashes }
import ./saving

pub var id = address.wanted_roost
pub live puzzle = @id.puzzle()
pub live wave_count = @puzzle.answer.wave_count()

pub live game = saving.progress.game(@id.slug(), @puzzle)
pub live is_solved = @game.is_solved()
pub live clashes = all_clashes(@game.sheet)

task follow_address {
  restart on address.wanted_roost

  @id = address.wanted_roost
}
