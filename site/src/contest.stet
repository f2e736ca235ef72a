// What's being played, and against whom: a single duel, or a match of two.
import ./board { Move }
import ./duel { Duel, turn_count }
import ./openings { Opening }
import ./rivals { Rival }
import ./web { Player }

// Why a match against the page doesn't count.
pub type Exclusion = practice | finished_elsewhere | unsaved

pub type Contest {
  pub readonly rival: Rival,
  pub readonly opening: Opening,
  // A single duel has none. Tabs that have taken up one match have the same.
  pub readonly match_id: Text?,
  pub readonly first: Duel,
  pub readonly second: Duel?,
  pub readonly exclusion: Exclusion? = none,
}
  // Amber begins the first duel. Blue begins the second, from the same opening, once that's over.
  claim @first.starter == :amber and @first.opening == openings.board(@opening)
  claim if @second is some(duel) {
    duel.starter == :blue
      and duel.opening == @first.opening
      and @match_id is not none
      and @first.turns.size == turn_count
  }

pub fn Contest.new(rival: Rival, opening: Opening, match_id: Text? = none) -> Contest {
  Contest { rival, opening, match_id, first: Duel(openings.board(opening)), second: none }
}

// A second duel is left out unless it follows the finished first duel of a match.
pub fn Contest.resumed(
  rival: Rival,
  opening: Opening,
  match_id: Text?,
  first: Duel,
  second: Duel?,
  exclusion: Exclusion?,
) -> Contest {
  proved require first.starter == :amber and first.opening == openings.board(opening)
  proved require if second is some(duel) { duel.starter == :blue and duel.opening == first.opening }

  has_second = match_id is not none and first.is_over()
  Contest {
    rival,
    opening,
    match_id,
    first,
    second: if has_second { second } else { none },
    exclusion,
  }
}

pub fn Contest.is_match(self) -> Bool { @match_id is not none }

pub fn Contest.is_match_against_page(self) -> Bool { @is_match() and @rival != :friend }

// The first reason stands, so practice stays practice.
pub fn Contest.exclude(edit self, reason: Exclusion) {
  claim self == Contest { ..old self, exclusion: @exclusion }
  claim if old @exclusion is none and @match_id is not none and @rival != :friend {
    @exclusion == reason
  } else {
    self == old self
  }

  if @is_match_against_page() and @exclusion is none { @exclusion = reason }
}

// The present duel.
pub fn Contest.duel(self) -> Duel { @second else @first }

pub fn Contest.is_between_duels(self) -> Bool {
  @is_match() and @first.is_over() and @second is none
}

pub fn Contest.is_over(self) -> Bool {
  claim result == (@first.is_over() and (not @is_match() or @second?.is_over() == true))

  @duel().is_over() and not @is_between_duels()
}

// The page plays Blue, unless a friend does.
pub fn Contest.is_person(self, player: Player) -> Bool { player == :amber or @rival == :friend }

// Returns false, and changes nothing, if the move isn't allowed in the present duel.
pub fn Contest.play(edit self, move: Move) -> Bool {
  claim result == old (not @duel().is_over() and @duel().board().allows(@duel().to_move(), move))
  claim if result {
    @duel().turns.map(turn => turn.move) == old @duel().turns.map(turn => turn.move) + [move]
  }

  claim if old @second is not none { @first == old @first } else { @second is none }
  claim self == Contest { ..old self, first: @first, second: @second }
  claim if not result { self == old self }

  if edit @second is some(duel) { duel.play(move) } else { @first.play(move) }
}

pub fn Contest.begin_second(edit self) {
  claim if old @is_between_duels() { @second?.turns.size == 0 } else { self == old self }
  claim self == Contest { ..old self, second: @second }

  if @is_between_duels() { @second = Duel(@first.opening, :blue) }
}

// How many turns of the present duel Undo would leave, or none if it can do nothing.
pub fn Contest.undo_point(self) -> Size? {
  if @is_match() and @is_over() { return none }
  @duel().turns.find_last_where(turn => @is_person(turn.player))
}

// Goes back to before a person's last move, which takes back the page's reply to it too.
pub fn Contest.undo(edit self) {
  // A finished match is final.
  claim if old (@is_match() and @is_over()) { self == old self }

  // It never returns to the first duel, and never takes back the page's opening move.
  claim if old @second is some(before) {
    @first == old @first
      and @second is some(after)
      and (@rival == :friend or after.turns.first() == before.turns.first())
  }

  // If it does anything to a match against the page, that can no longer count.
  claim self == old self or not @is_match_against_page() or @exclusion is not none
  claim if old @exclusion is not none { @exclusion == old @exclusion }

  count = @undo_point() else return
  @exclude(:practice)
  earlier = @duel().rewound_to(count)
  if @second is none { @first = earlier } else { @second = earlier }
}

// A step is a turn, or the start of the second duel.
pub fn Contest.step_count(self) -> Size {
  @first.turns.size + if @second is some(duel) { 1 + duel.turns.size } else { 0 }
}

// The contest as it stood after its first `steps` steps.
pub fn Contest.rewound_to(self, steps: Size) -> Contest {
  claim result.step_count() == min(steps, @step_count())

  second = if steps > turn_count { @second?.rewound_to(steps - turn_count - 1) } else { none }
  Contest { ..self, first: @first.rewound_to(steps), second }
}

// The player's points over the duels so far.
pub fn Contest.total(self, player: Player) -> Int {
  claim result == @first.score(player) + (@second?.score(player) else 0)

  @duels().sum(duel => duel.score(player))
}

pub fn Contest.duels(self) -> List<Duel> {
  if @second is some(duel) { [@first, duel] } else { [@first] }
}

// It's none if the totals are level.
pub fn Contest.leader(self) -> Player? {
  claim every player: Player {
    (result == player) == (@total(player) > @total(player.rival()))
  }

  (amber, blue) = (@total(:amber), @total(:blue))
  if amber > blue { :amber } else if blue > amber { :blue } else { none }
}
