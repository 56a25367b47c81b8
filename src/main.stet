// typecase [--seed N]
//
// Reads the player's commands a line at a time, and plays the two rivals in between.
import cli
import io
import ./answer
import ./choices { Choices }
import ./command
import ./game { Game, Refusal }
import ./help
import ./layout
import ./prompt
import ./rival
import ./story
import ./view

// A contest between three printers who share one case of metal type.
data Options {
  seed: Int?,  // deal the same pages as an earlier game
}

Options is cli.Cli

// However a rival's move reaches the game, it follows the rivals' rules.
claim before Game.play(game, move) { game.turn == :you or rival.follows_the_rules(game, move) }

// All that a game prints is fitted to the terminal.
claim never uses Stdout except [say, cli.read, cli.report]

fn say(text: Str) { Console.print(layout.wrap(text)) }

fn print_board(game: Game) { say("\n{view.board(game)}") }

// Asks until the player has made a move. Returns false if they leave instead.
fn players_turn(edit game: Game, edit input: io.Reader) -> Bool {
  proved require not game.is_over() and game.turn == :you

  // Nothing but a move costs the turn, and a refusal never ends the program.
  claim never fails Refusal
  claim if succeeds {
    if result { game.turn == :seokchan } else { game == old game }
  }

  // Only the player moves, and once they're asked, only by the move that they've just typed.
  claim before Game.play(played, _) { played.turn == :you }
  claim before Game.play(_, move) {
    command.parse never called or (last command.parse returned typed and typed == :play(move))
  }

  // The player leaves exactly when they ask to, or their input ends.
  claim if succeeds {
    (not result)
      == (last io.Reader.read_line returned none or last command.parse returned some(:quit))
  }

  before = game.shop
  choices = Choices.of(game)
  if choices.can_only_wait() {
    say(story.turn(before, :you, game.play(:wait)))
    return true
  }

  print_board(game)
  loop {
    say(prompt.text(choices))
    line = input.read_line() else return false
    match command.parse(line.utf8_lossy()) {
      none => say(answer.no_command)
      some(:look) => print_board(game)
      some(:ledger) => say(view.ledger_table(game.ledger))
      some(:help) => say(help.text)
      some(:slip(slip)) => say(answer.to_slip(slip, game))
      some(:quit) => return false
      some(:play(move)) => {
        outcome = game.play(move) catch refusal {
          say(answer.to_refused(move, refusal, choices))
          continue
        }

        say(story.turn(before, :you, outcome))
        return true
      }
    }
  }
}

fn rivals_turn(edit game: Game) {
  proved require not game.is_over() and game.turn != :you

  before = game
  say(story.turn(before.shop, before.turn, rival.take_turn(edit game)))
}

fn main() -> u8 {
  // A game that has begun goes on until the book is finished or the player leaves.
  claim if succeeds {
    Game.shuffled never called or Game.is_over returned true or players_turn returned false
  }

  options = cli.read<Options>("typecase") catch e { return cli.report(e) }
  seed = options.seed else Random.below(1_000_000)
  say("{help.text}\n\nTo play these pages again, start with --seed {seed}.")

  var game = Game.shuffled(seed), input = io.stdin()
  while not game.is_over() {
    if game.turn != :you {
      rivals_turn(edit game)
    } else if not players_turn(edit game, edit input) {
      break
    }
  }

  say("\n{view.ledger_table(game.ledger)}")
  say(if game.is_over() { story.ending(game.ledger) } else { "You leave the book unfinished." })
  0
}
