import random
import /src/game { Game, Move }
import /src/rival
import /src/shop { Printer }

fn move_of(pick: Int?) -> Move {
  if pick is some(c) { :pick(Character.all[c]) } else { :wait }
}

// Checks what the printer may do and what a rival would do, and then makes a random legal move.
fn pick_or_wait(edit real: Game, edit model: Position, edit rng: random.Rng) {
  var legal = List<Int?>()
  if model.may_wait() { legal.push(none) }
  expect (real.refusal(:wait) is none) == model.may_wait()
  for c in characters {
    if model.can_pick(model.turn, c) { legal.push(c) }
    expect (real.refusal(move_of(c)) is none) == model.can_pick(model.turn, c)
  }

  var as_rival = copy real, as_model = copy real
  _ = rival.take_turn(edit as_rival)
  _ = as_model.play(move_of(model.rivals_pick()))
  expect as_rival == as_model

  pick = legal[rng.below(legal.size)]
  before = model
  effect = model.play(pick)
  match real.play(move_of(pick)) {
    :waited => expect effect == :waited
    :picked(_, :set) => expect effect == :set
    :picked(_, :printed(_)) => expect effect == :printed
    :picked(character, :jammed(jam)) => {
      stuck = before.with_piece(before.turn, Int(character)).stuck_seats()
      expect effect == :jammed
      expect Printer.all.all(printer => jam.stuck.has(printer) == stuck[Int(printer)])
    }
    :claimed(_) | :bought(_, _) => panic("the move was a pick or a wait")
  }
}

test "the game and its rivals agree with the model, in random play" (seed: Int) {
  var real = Game.shuffled(seed), model = Position {}, rng = random.stream(seed, 1)
  for _ in 0..300 {
    if real.is_over() { break }
    if model.lacks[model.turn] == no_type {
      at = rng.below(3)
      model.claim_page(counts_of(real.offers()[at].text))
      _ = real.play(:claim_page(at))
    } else {
      pick_or_wait(edit real, edit model, edit rng)
    }

    expect Int(real.turn) == model.turn
    for seat, printer in Printer.all {
      for c, character in Character.all {
        expect real.shop.held(printer, character) == Int(model.held[seat][c])
        expect real.shop.lacks(printer, character) == Int(model.lacks[seat][c])
      }
    }
  }
}
