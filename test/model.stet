// A second account of the rules and of the rivals' picks, which only counts pieces. It's quick
// enough to search every position, and model.tests checks that the real game agrees with it.
import /src/font { Character }

// A number for each character, in the font's order. Seats are numbered too, with the player as 0.
pub type Counts = [i8; 6]

pub const no_type: Counts = [0; 6]
pub const supply: Counts = counts_of(Character.all.flat_map(c => List.filled(c.cast, c)))

pub fn counts_of(pieces: [Character]) -> Counts {
  var counts = no_type
  for piece in pieces { counts[Int(piece)] += 1 }
  counts
}

pub type Effect = waited | set | printed | jammed

// A printer with no page holds nothing and lacks nothing.
pub data Position {
  held: [Counts; 3] = [no_type; 3],
  lacks: [Counts; 3] = [no_type; 3],
  passed: [Bool; 3] = [false; 3],
  turn: Int = 0,
}

pub fn Position.in_case(self, c: Int) -> i8 { supply[c] - @held[0][c] - @held[1][c] - @held[2][c] }

// Finishes any page that can be finished, until none is left or none can be.
pub fn Position.stuck_seats(self) -> [Bool; 3] {
  var free = no_type, stuck = [true; 3]
  for c in 0..6 { free[c] = @in_case(c) }
  for _ in 0..3 {
    for seat in 0..3 {
      if not stuck[seat] or not covers(free, @lacks[seat]) { continue }
      stuck[seat] = false
      for c in 0..6 { free[c] += @held[seat][c] }
    }
  }

  stuck
}

fn covers(free: Counts, needed: Counts) -> Bool {
  for c in 0..6 {
    if needed[c] > free[c] { return false }
  }

  true
}

pub fn Position.is_jammed(self) -> Bool { @stuck_seats().has(true) }

pub fn Position.can_pick(self, seat: Int, c: Int) -> Bool {
  @lacks[seat][c] > 0 and @in_case(c) > 0
}

pub fn Position.with_piece(self, seat: Int, c: Int) -> Position {
  var after = self
  after.held[seat][c] += 1
  after.lacks[seat][c] -= 1
  after
}

pub fn Position.is_safe(self, seat: Int, c: Int) -> Bool {
  @can_pick(seat, c) and not @with_piece(seat, c).is_jammed()
}

pub const characters = [0, 1, 2, 3, 4, 5]

fn Position.first_pick(self) -> Int? { characters.first_where(c => @can_pick(@turn, c)) }

pub fn Position.may_wait(self) -> Bool { not @passed[@turn] or @first_pick() is none }

// The piece that a rival picks, or none if it waits.
pub fn Position.rivals_pick(self) -> Int? {
  var best: (i8, Int, i8, Int)? = none
  for c in characters {
    if not @is_safe(@turn, c) { continue }
    surplus = @in_case(c) - @lacks[0][c] - @lacks[1][c] - @lacks[2][c]
    after = @with_piece(@turn, c)
    room = [1, 2].sum(ahead => characters.count(d => after.is_safe((@turn + ahead) % 3, d)))
    rank = (surplus, room, @in_case(c), c)
    if best is not some(so_far) or rank < so_far { best = rank }
  }

  if best is some((_, _, _, c)) { c } else if @may_wait() { none } else { @first_pick() }
}

pub fn Position.claim_page(edit self, text: Counts) {
  @lacks[@turn] = text
  @turn = (@turn + 1) % 3
}

// Picks the piece, or waits if there's none.
pub fn Position.play(edit self, pick: Int?) -> Effect {
  seat = @turn
  @passed[seat] = pick is none and @first_pick() is not none
  @turn = (seat + 1) % 3
  c = pick else return :waited

  self = @with_piece(seat, c)
  @jam_or_print(seat)
}

// A swap is modeled as putting all of the type back, and picking again each piece that has a place.
pub fn Position.with_page(self, text: Counts) -> Position {
  var after = self
  after.held[@turn] = no_type
  after.lacks[@turn] = text
  for c in characters {
    for _ in 0..@held[@turn][c] {
      if after.can_pick(@turn, c) { after = after.with_piece(@turn, c) }
    }
  }

  after
}

fn Position.swap_page(edit self, text: Counts) -> Effect {
  seat = @turn
  self = @with_page(text)
  @passed[seat] = false
  @turn = (seat + 1) % 3
  @jam_or_print(seat)
}

fn Position.jam_or_print(edit self, seat: Int) -> Effect {
  if @is_jammed() {
    for d in 0..6 { @lacks[seat][d] += @held[seat][d] }
    @held[seat] = no_type
    return :jammed
  }

  if @lacks[seat] != no_type { return :set }
  @held[seat] = no_type
  :printed
}

pub type Action = wait | pick(Int) | buy(c: Int, seller: Int) | swap_page(Counts)

// A position, and all else that purchases and swaps depend on. Picks and waits depend only on the
// position, which games_end.stet relies on.
pub data Market {
  position: Position = Position {},
  has_bought: [Bool; 3] = [false; 3],
  bought: [Counts; 3] = [no_type; 3],
  coins: [Int; 3] = [0; 3],
  swaps_left: [Int; 3] = [1, 0, 0],
}

// What each character sells for, which is also what it adds to a page's pay.
const worth = [1, 1, 1, 1, 2, 2]

pub fn Market.can_buy(self, c: Int, seller: Int) -> Bool {
  buyer = @position.turn
  if seller == buyer or @has_bought[buyer] { return false }
  @position.in_case(c) < @position.lacks[buyer][c]
    and @position.held[seller][c] > @bought[seller][c]
}

// A purchase is modeled as the seller putting the piece back in the case, and the buyer picking it.
pub fn Position.without_piece(self, seat: Int, c: Int) -> Position {
  var after = self
  after.held[seat][c] -= 1
  after.lacks[seat][c] += 1
  after
}

fn Market.rivals_purchase(self) -> Action? {
  buyer = @position.turn
  if characters.any(c => @position.is_safe(buyer, c)) { return none }

  var sellers = [(buyer + 1) % 3, (buyer + 2) % 3]
  if @coins[sellers[1]] < @coins[sellers[0]] { sellers.reverse() }
  for seller in sellers {
    for c in characters {
      if not @can_buy(c, seller) { continue }
      var trial = self
      effect = trial.play(:buy(c, seller))
      if effect == :printed or (effect == :set and not @position.may_wait()) {
        return :buy(c, seller)
      }
    }
  }

  none
}

pub fn Market.rivals_action(self) -> Action {
  if @rivals_purchase() is some(purchase) { return purchase }
  if @position.rivals_pick() is some(c) { :pick(c) } else { :wait }
}

pub fn Market.play(edit self, action: Action) -> Effect {
  seat = @position.turn
  var pay = characters.sum(c => worth[c] * Int(@position.held[seat][c] + @position.lacks[seat][c]))
  effect = match action {
    :wait => @position.play(none)
    :pick(c) => @position.play(c)
    :buy(c, seller) => {
      @has_bought[seat] = true
      @bought[seat][c] += 1
      @coins[seat] -= worth[c]
      @coins[seller] += worth[c]
      @position = @position.without_piece(seller, c)
      @position.play(c)
    }
    :swap_page(text) => {
      @swaps_left[seat] -= 1
      pay = characters.sum(c => worth[c] * Int(text[c]))
      for c in characters { @bought[seat][c] = min(@bought[seat][c], text[c]) }
      @position.swap_page(text)
    }
  }

  if effect is :printed | :jammed { @bought[seat] = no_type }
  if effect == :jammed { @coins[seat] -= 3 }
  if effect == :printed {
    @coins[seat] += pay
    @has_bought[seat] = false
  }

  effect
}
