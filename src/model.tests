// A slow, plain search to compare the real one with. It tries every set of slips, with missed
// substitutions at every moment, and shares only the data types with the program.
import ./game { Credit, Member, Play, Player, Quarter, Row, Stat, Team }
import ./helpers { misplaced }
import ./slips { BookSlip, Slip }

// One way to read the log, and the slips that it takes.
type Reading {
  plays: List<Play> = [],
  slips: List<Slip> = [],
  missed_outs: List<Size> = [],  // where they are in `plays`
}

fn Reading.then(self, plays: [Play], slips: [Slip]) -> Reading {
  Reading { ..self, plays: @plays + plays, slips: @slips + slips }
}

pub type Model { pub members: List<Member>, pub quarter: Quarter }

pub fn Model.smallest_explanations(self, max_slips: Int) -> List<List<Slip>> {
  var found = List<List<Slip>>()
  for size in 0..=max_slips {
    var readings = List<Reading>()
    @read_log(Reading {}, 0, size, edit readings)
    for reading in readings { @add_missed_credits(reading, 0, size, edit found) }
    if not found.is_empty() { break }
  }

  found
}

// Leaves out the order of the slips and the moment of a missed substitution.
pub fn comparable(found: [List<Slip>]) -> Set<List<Text>> {
  Set.of(
    found.map(
      way => way
        .map(slip => {
          if slip is :missed_substitution(_, change) { "missed {change}" } else { "{slip}" }
        })
        .sorted()
    )
  )
}

fn Model.players(self) -> List<Player> { List.filled_by(@members.size, player => player) }

fn Model.credits(self) -> List<Credit> {
  @players().flat_map(player => Stat.all.map(stat => Credit { player, stat }))
}

fn Model.is_wrong_jersey(self, a: Player, b: Player) -> Bool {
  @members[a].team == @members[b].team and @members[a].jersey != @members[b].jersey
}

fn Model.is_wrong_team(self, a: Player, b: Player) -> Bool {
  @members[a].team != @members[b].team and @members[a].jersey == @members[b].jersey
}

fn Model.is_one_slip(self, logged: Play, actual: Play) -> Bool {
  match (logged, actual) {
    (:starts(a), :starts(b)) => @is_wrong_jersey(a, b)
    (:leaves(a), :leaves(b)) | (:enters(a), :enters(b)) =>
      @is_wrong_jersey(a, b) or @is_wrong_team(a, b)
    (:credit(a), :credit(b)) if a.stat == b.stat =>
      @is_wrong_jersey(a.player, b.player) or @is_wrong_team(a.player, b.player)
    (:credit(a), :credit(b)) => a.player == b.player and worth(a.stat) + worth(b.stat) == 5
    (:substitution(a_in, a_out), :substitution(b_in, b_out)) => (a_in == b_in
        and @is_wrong_jersey(a_out, b_out))
      or (a_out == b_out and @is_wrong_jersey(a_in, b_in))
      or (@is_wrong_team(a_in, b_in) and @is_wrong_team(a_out, b_out))
      or (a_in == b_out and a_out == b_in and a_in != a_out)
    else => false
  }
}

fn Model.every_play(self) -> List<Play> {
  var plays = @credits().map(credit => Play.credit(credit))
  for player in @players() {
    plays.append([:starts(player), :leaves(player), :enters(player)])
    for other in @players() { plays.push(:substitution(player, other)) }
  }

  plays
}

pub fn Model.one_slip_from(self, play: Play) -> List<Play> {
  @every_play().filter(other => @is_one_slip(play, other))
}

// Collects every possible reading of the log from `at` on that has at most `size` slips in all.
// If the play at `at` has been put off until after the next one, `put_off` is what it really was.
fn Model.read_log(
  self,
  so_far: Reading,
  at: Size,
  size: Int,
  edit readings: List<Reading>,
  put_off: Play? = none,
) {
  if so_far.slips.size > size or not @is_possible(so_far.plays) { return }
  logged = @quarter.plays
  if so_far.slips.size < size and logged.get(at) is not some(:starts(_)) {
    for play in @every_play() {
      if not @can_be_missed(play, so_far.plays) { continue }
      var missed = so_far.then([play], [:missed_substitution(0, play)])
      if play is :leaves(_) { missed.missed_outs.push(so_far.plays.size) }
      @read_log(missed, at, size, edit readings, put_off)
    }
  }

  play = logged.get(at) else {
    if so_far.missed_outs.all(out => @makes_room(so_far.plays[out..])) { readings.push(so_far) }
    return
  }

  if put_off is some(actual) {
    @read_log(so_far.then([actual], []), at + 2, size, edit readings)
    return
  }

  for (actual, slips) in @meanings(at) {
    @read_log(so_far.then([actual], slips), at + 1, size, edit readings)
  }

  if play is :starts(_) { return }
  @read_log(so_far.then([], [:extra_play(at)]), at + 1, size, edit readings)
  if at + 1 == logged.size or so_far.slips.size == size { return }
  next_meanings = @meanings(at + 1)
  for (first, first_slips) in @meanings(at) {
    for (second, second_slips) in next_meanings {
      // One of the two has to be a substitution with no other slip.
      has_substitution = (first is not :credit(_) and first_slips.is_empty())
        or (second is not :credit(_) and second_slips.is_empty())
      if has_substitution and @players().any(who => names(first, who) and names(second, who)) {
        swapped = so_far.then([second], first_slips + second_slips + [misplaced(at, at + 1)])
        @read_log(swapped, at, size, edit readings, put_off: first)
      }
    }
  }
}

fn Model.can_be_missed(self, play: Play, earlier: [Play]) -> Bool {
  match play {
    :starts(_) | :credit(_) => false
    :substitution(entering, leaving) => @is_wrong_jersey(entering, leaving)
    :enters(player) => @on_court(earlier, @members[player].team) < 5
    :leaves(player) => @on_court(earlier, @members[player].team) == 5
  }
}

fn Model.on_court(self, plays: [Play], team: Team) -> Int {
  plays.sum(play => match play {
    :starts(who) | :enters(who) if @members[who].team == team => 1
    :leaves(who) if @members[who].team == team => -1
    else => 0
  })
}

// Whether these plays begin with an "out" and then a teammate's "in".
fn Model.makes_room(self, plays: [Play]) -> Bool {
  plays is [:leaves(leaving), :enters(entering), ..] and @is_wrong_jersey(entering, leaving)
}

// What a logged play may really have been, and the slip that this takes, if any.
fn Model.meanings(self, at: Size) -> List<(Play, List<Slip>)> {
  play = @quarter.plays[at]
  var found: List<(Play, List<Slip>)> = [(play, [])]
  for actual in @one_slip_from(play) { found.push((actual, [:misread(at, actual)])) }
  found
}

fn Model.add_missed_credits(
  self,
  reading: Reading,
  first: Size,
  size: Int,
  edit found: List<List<Slip>>,
) {
  @add_book_slips(reading, @book_slips(reading.plays), size, edit found)
  if reading.slips.size == size { return }
  for index, credit in @credits() {
    if index >= first and reading.plays.any(play => names(play, credit.player)) {
      more = reading.then([:credit(credit)], [:missed_credit(credit)])
      @add_missed_credits(more, index, size, edit found)
    }
  }
}

fn Model.book_slips(self, plays: [Play]) -> List<Slip> {
  var mistakes = @credits().map(written => BookSlip { actual: none, written })
  for actual in @credits().filter(credit => plays.has(:credit(credit))) {
    mistakes.push(BookSlip { actual, written: none })
    for written in @credits() {
      if @is_one_slip(:credit(written), :credit(actual)) {
        mistakes.push(BookSlip { actual, written })
      }
    }
  }

  var options = mistakes.map(mistake => Slip.book(mistake))
  miscounted = Team.all.filter(team => @column_error(team) != 0)
  for team in miscounted { options.push(:wrong_total(team)) }
  for mistake in mistakes {
    if miscounted.size > 0 and Team.all.any(team => @team_gain(mistake, team) != 0) {
      options.push(:book(BookSlip { ..mistake, is_in_total: false }))
    }
  }

  options
}

fn Model.add_book_slips(
  self,
  reading: Reading,
  options: [Slip],
  size: Int,
  edit found: List<List<Slip>>,
) {
  if reading.slips.size == size {
    if @agrees(reading) { found.push(reading.slips) }
    return
  }

  for index, slip in options {
    rest = if slip is :wrong_total(_) { options[index + 1..] } else { options[index..] }
    @add_book_slips(reading.then([], [slip]), rest, size, edit found)
  }
}

// Writes the scorebook that a volunteer who made these slips would have, and compares it.
fn Model.agrees(self, reading: Reading) -> Bool {
  var marks = reading.plays.filter_map(play => if play is :credit(credit) { credit } else { none })
  mistakes = reading.slips.filter_map(slip => if slip is :book(mistake) { mistake } else { none })
  for actual in mistakes.filter_map(mistake => mistake.actual) {
    at = marks.find(actual) else return false
    _ = marks.remove(at)
  }

  marks.append(mistakes.filter_map(mistake => mistake.written))
  for player, row in @quarter.sheet.rows {
    points = marks.sum(mark => if mark.player == player { worth(mark.stat) } else { 0 })
    fouls = marks.count(mark => mark.player == player and mark.stat is :foul)
    if row != Row { points, fouls } { return false }
  }

  Team.all.all(team => {
    hidden =
      mistakes.sum(mistake => if mistake.is_in_total { 0 } else { @team_gain(mistake, team) })
    if reading.slips.has(:wrong_total(team)) { hidden == 0 } else { hidden == @column_error(team) }
  })
}

fn Model.column_error(self, team: Team) -> Int {
  sheet = @quarter.sheet
  total = if team is :home { sheet.totals.home } else { sheet.totals.away }
  total - @players().filter(who => @members[who].team == team).sum(who => sheet.rows[who].points)
}

// What correcting the slip adds to a column that has a written total.
fn Model.team_gain(self, mistake: BookSlip, team: Team) -> Int {
  if @quarter.summed_teams.has(team) { return 0 }
  @team_points(mistake.actual, team) - @team_points(mistake.written, team)
}

fn Model.team_points(self, mark: Credit?, team: Team) -> Int {
  if mark is some(credit) and @members[credit.player].team == team { worth(credit.stat) } else { 0 }
}

table worth(stat: Stat) -> Int {
  :foul       => 0
  :free_throw => 1
  :two        => 2
  :three      => 3
}

fn names(play: Play, player: Player) -> Bool {
  match play {
    :starts(who) | :leaves(who) | :enters(who) => who == player
    :credit(credit) => credit.player == player
    :substitution(entering, leaving) => entering == player or leaving == player
  }
}

fn Model.is_possible(self, plays: [Play]) -> Bool {
  var playing = Set<Player>()
  plays.all(play => match play {
    :starts(player) => playing.add(player)
    :credit(credit) => playing.has(credit.player)
    :enters(player) =>
      playing.add(player) and playing.count(who => @members[who].team == @members[player].team) <= 5
    :leaves(player) => playing.swap_remove(player)
    :substitution(entering, leaving) =>
      playing.has(leaving) and playing.add(entering) and playing.swap_remove(leaving)
  })
}
