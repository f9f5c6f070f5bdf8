// A slow, plain search to compare the real one with. It tries every set of slips, with misplaced
// lines in every place and missed changes of lineup at every moment. It finds its explanations with
// none of the program's code. `Model.check` calls `slips.true_order` only to test that as well.
import ./game { Credit, Figure, Member, Play, Player, Quarter, Row, Score, Sheet, Stat, Team }
import ./helpers { misplaced }
import ./slips { BookSlip, Slip }

// One way to read the log, and the slips that it takes.
type Reading {
  order: List<Size>,  // the logged positions, as they happened
  moved: List<Size> = [],
  plays: List<Play> = [],
  slips: List<Slip> = [],
  missed: List<Size> = [],  // where the missed changes of lineup are in `plays`
}

fn Reading.then(self, plays: [Play], slips: [Slip]) -> Reading {
  Reading { ..self, plays: @plays + plays, slips: @slips + slips }
}

pub type Model { pub members: List<Member>, pub quarter: Quarter }

// These have to be the smallest explanations, all of them, and each just once. If either of two
// lines could be said to have moved past the other, it has to be the first.
pub fn Model.check(self, found: [List<Slip>], max_slips: Int) {
  expected = @smallest_explanations(max_slips)
  orders = Map.of(expected, reading => (comparable(reading.slips), reading.order))
  var outcomes = Set<(Outcome, List<Text>)>(), printed = Set<Outcome>()
  for way in found {
    order = slips.true_order(@quarter.plays.size, way)
    expect orders.get(comparable(way)) == order
    outcomes.add((outcome(order, way), @at_the_end(way)))
    others = without_moves(way).map(slip => "{slip}").sorted()
    expect printed.add((as_it_happened(order, way), others))
    for other in with_a_swap_reworded(way) {
      expect not (orders.get(comparable(other)) is some(reworded)
        and outcome(reworded, other) == outcome(order, way))
    }
  }

  expect outcomes == Set.of(expected.map(reading => {
    (outcome(reading.order, reading.slips), @at_the_end(reading.slips))
  }))
}

fn Model.at_the_end(self, way: [Slip]) -> List<Text> {
  end = @quarter.plays.size
  comparable(way.filter(slip => slip is :missed_lineup_change(before, _) and before == end))
}

fn Model.smallest_explanations(self, max_slips: Int) -> List<Reading> {
  var found = List<Reading>()
  for size in 0..=max_slips {
    var readings = List<Reading>()
    for start in @arrangements(size) { @read_log(start, 0, size, edit readings) }
    for reading in readings { @add_missed_credits(reading, 0, size, edit found) }
    if not found.is_empty() { break }
  }

  found
}

// Leaves out the order of the slips and the moment of a missed change of lineup.
fn comparable(way: [Slip]) -> List<Text> {
  way
    .map(slip => if slip is :missed_lineup_change(_, change) {
      "missed {change}"
    } else {
      "{slip}"
    })
    .sorted()
}

fn without_moves(way: [Slip]) -> List<Slip> { way.filter(slip => slip is not :misplaced(_)) }

// Moves that put the lines in the same order are one explanation.
pub type Outcome = (List<Size>, List<Text>)

pub fn outcome(order: List<Size>, way: [Slip]) -> Outcome {
  (as_it_happened(order, way), comparable(without_moves(way)))
}

fn as_it_happened(order: [Size], way: [Slip]) -> List<Size> {
  order.filter(at => not way.has(:extra_play(at)))
}

// Each way to word one late line's move as a move of the line that it passes.
fn with_a_swap_reworded(way: [Slip]) -> List<List<Slip>> {
  way.filter_map(slip => {
    :misplaced(move) = slip else return none
    if move.at < move.past { return none }
    way.filter(other => other != slip) + [misplaced(move.past, move.at)]
  })
}

// Every way to take up to `size` changes of lineup out of the log, and put them back elsewhere.
fn Model.arrangements(self, size: Int) -> List<Reading> {
  logged = @quarter.plays
  var partial = [Reading { order: List.filled_by(logged.size, at => Size(at)) }].list()
  for at, play in logged {
    if play is :starts(_) | :credit(_) { continue }
    for start in partial.filter(start => start.moved.size < size) {
      others = start.order.filter(other => other != at)
      partial.push(Reading { order: others, moved: start.moved + [at] })
    }
  }

  partial.flat_map(start => {
    var orders = [start.order].list()
    for at in start.moved {
      orders = orders.flat_map(order => {
        List.filled_by(order.size + 1, place => order[..place] + [at] + order[place..])
      })
    }

    orders.filter_map(order => @with_moves(Reading { ..start, order }))
  })
}

fn Model.with_moves(self, take reading: Reading) -> Reading? {
  for at in copy reading.moved {
    path = try reading.path(at)
    home = path[path.size - 1]
    if @quarter.plays[home] is :starts(_) { return none }

    // How far a line that crosses goes isn't known until the extra plays are.
    if (at - home).abs() > 5 and not crosses_early_line(at, path) { return none }
    reading.slips.push(move_as_worded(at, path))
  }

  reading
}

// The lines from beside a moved one as far as the play that stayed in its place. Returns none if
// it has passed no such play.
fn Reading.path(self, at: Size) -> List<Size>? {
  place = @order.find(at) else panic("every line is in the order")
  for (lines, sign) in [(@order[place + 1..].list(), 1), (@order[..place].reversed(), -1)] {
    end = lines.find_where(line => not @moved.has(line)) else continue
    if (at - lines[end]).sign() == sign { return lines[..=end] }
  }

  none
}

fn is_late(at: Size, path: [Size]) -> Bool { at > path[path.size - 1] }

fn last_passed(at: Size, path: [Size]) -> Size {
  path.first_where(line => (at > line) == is_late(at, path)) else panic("it passes the last")
}

fn crosses_early_line(at: Size, path: [Size]) -> Bool {
  is_late(at, path) and path.any(line => line < path[path.size - 1])
}

// An early line is never said to come after a late one.
fn move_as_worded(at: Size, path: [Size]) -> Slip {
  home = path[path.size - 1]
  if at < home {
    return misplaced(at, last_passed(at, path.filter(line => line <= home)))
  }

  if at == home + 1 and not crosses_early_line(at, path) { return misplaced(home, at) }
  misplaced(at, last_passed(at, path))
}

// Whether the moved line goes just past a play that happened, and at most five plays away.
fn Reading.is_within_reach(self, at: Size, path: [Size]) -> Bool {
  home = path[path.size - 1]
  if not crosses_early_line(at, path) { return not @slips.has(:extra_play(home)) }
  @order
        .filter(line => line >= home and not @moved.has(line) and not @slips.has(:extra_play(line)))
        .first()
      is some(next)
    and 1 <= at - next <= 5
}

// Whether the moved line is next to a play that it belongs with, as that play really was.
fn Model.is_well_placed(self, reading: Reading, at: Size) -> Bool {
  path = reading.path(at) else return false
  if not reading.is_within_reach(at, path) { return false }
  line = @quarter.plays[at]
  [path[0], last_passed(at, path)].any(other => {
    var play = @quarter.plays[other]
    for slip in reading.slips {
      if slip is :misread(misread_at, actual) and misread_at == other { play = actual }
    }

    @players().any(who => names(line, who) and names(play, who))
      or (not is_late(at, path) and @makes_room([play, line]))
  })
}

fn Model.players(self) -> List<Player> { List.filled_by(@members.size, player => player) }

fn Model.credits(self) -> List<Credit> {
  @players().flat_map(player => Stat.all.map(stat => Credit { player, stat }))
}

fn Model.is_wrong_jersey(self, a: Player, b: Player) -> Bool {
  @members[a].team == @members[b].team and @members[a].jersey != @members[b].jersey
}

fn Model.is_wrong_team(self, a: Player, b: Player) -> Bool {
  @members[a].team != @members[b].team and @members[a].jersey == @members[b].jersey
}

fn Model.is_one_slip(self, logged: Play, actual: Play) -> Bool {
  match (logged, actual) {
    (:starts(a), :starts(b)) => @is_wrong_jersey(a, b)
    (:leaves(a), :leaves(b)) | (:enters(a), :enters(b)) =>
      @is_wrong_jersey(a, b) or @is_wrong_team(a, b)
    (:credit(a), :credit(b)) if a.stat == b.stat =>
      @is_wrong_jersey(a.player, b.player) or @is_wrong_team(a.player, b.player)
    (:credit(a), :credit(b)) => a.player == b.player and worth(a.stat) + worth(b.stat) == 5
    (:substitution(a_in, a_out), :substitution(b_in, b_out)) => (a_in == b_in
        and @is_wrong_jersey(a_out, b_out))
      or (a_out == b_out and @is_wrong_jersey(a_in, b_in))
      or (@is_wrong_team(a_in, b_in) and @is_wrong_team(a_out, b_out))
      or (a_in == b_out and a_out == b_in and a_in != a_out)
    else => false
  }
}

fn Model.every_play(self) -> List<Play> {
  var plays = @credits().map(credit => Play.credit(credit))
  for player in @players() {
    plays.append([:starts(player), :leaves(player), :enters(player)])
    for other in @players() { plays.push(:substitution(player, other)) }
  }

  plays
}

pub fn Model.one_slip_from(self, play: Play) -> List<Play> {
  @every_play().filter(other => @is_one_slip(play, other))
}

// Collects every possible reading of the log from `place` on that has at most `size` slips in all.
fn Model.read_log(self, so_far: Reading, place: Size, size: Int, edit readings: List<Reading>) {
  if not @is_possible(so_far.plays) { return }
  next = so_far.order.get(place)
  is_starter = next is some(line) and @quarter.plays[line] is :starts(_)
  may_slip = so_far.slips.size < size
  if may_slip and not is_starter {
    for play in @every_play() {
      if not @can_be_missed(play, so_far.plays) { continue }
      var longer = so_far.then([play], [:missed_lineup_change(place, play)])
      longer.missed.push(so_far.plays.size)
      @read_log(longer, place, size, edit readings)
    }
  }

  at = next else {
    missed_outs = so_far.missed.filter(index => so_far.plays[index] is :leaves(_))
    if missed_outs.all(out => @makes_room(so_far.plays[out..]))
        and so_far.moved.all(line => @is_well_placed(so_far, line)) {
      readings.push(so_far)
    }

    return
  }

  play = @quarter.plays[at]
  @read_log(so_far.then([play], []), place + 1, size, edit readings)
  stands = @quarter.line_numbers.get(at) is some(number) and @quarter.rulings.has(:stands(number))
  if not may_slip or so_far.moved.has(at) or stands { return }
  for actual in @one_slip_from(play) {
    @read_log(so_far.then([actual], [:misread(at, actual)]), place + 1, size, edit readings)
  }

  if not is_starter {
    @read_log(so_far.then([], [:extra_play(at)]), place + 1, size, edit readings)
  }
}

fn Model.can_be_missed(self, play: Play, earlier: [Play]) -> Bool {
  match play {
    :starts(_) | :credit(_) => false
    :substitution(entering, leaving) => @is_wrong_jersey(entering, leaving)
    :enters(player) => @on_court(earlier, @members[player].team) < 5
    :leaves(player) => @on_court(earlier, @members[player].team) == 5
  }
}

fn Model.on_court(self, plays: [Play], team: Team) -> Int {
  plays.sum(play => match play {
    :starts(who) | :enters(who) if @members[who].team == team => 1
    :leaves(who) if @members[who].team == team => -1
    else => 0
  })
}

// Whether these plays begin with an "out" and then a teammate's "in".
fn Model.makes_room(self, plays: [Play]) -> Bool {
  plays is [:leaves(leaving), :enters(entering), ..] and @is_wrong_jersey(entering, leaving)
}

fn Model.add_missed_credits(
  self,
  reading: Reading,
  first: Size,
  size: Int,
  edit found: List<Reading>,
) {
  if @has_ruled_figures(reading.plays) {
    @add_book_slips(reading, @book_slips(reading.plays), size, edit found)
  }

  if reading.slips.size == size { return }
  for index, credit in @credits() {
    if index >= first and @may_have_missed_play(reading, credit.player) {
      more = reading.then([:credit(credit)], [:missed_credit(credit)])
      @add_missed_credits(more, index, size, edit found)
    }
  }
}

// With rulings, someone may come on just for a missed basket or foul, but only after the last play.
fn Model.may_have_missed_play(self, reading: Reading, player: Player) -> Bool {
  end = reading.plays.size - reading.slips.count(slip => slip is :missed_credit(_))
  logged = List.filled_by(end, at => Size(at)).filter(at => not reading.missed.has(at))
  if logged.any(at => names(reading.plays[at], player)) { return true }
  reading.plays.any(play => names(play, player)) and reading.missed.all(change => {
    next = logged.first_where(at => at > change) else {
      at_the_end: Slip = :missed_lineup_change(@quarter.plays.size, reading.plays[change])
      return reading.slips.has(at_the_end) and not @quarter.rulings.is_empty()
    }

    @is_needed_by_last(reading.plays[..=next], change)
  })
}

// Whether a missed change is there for the last of these plays, and not for another missed one.
fn Model.is_needed_by_last(self, plays: [Play], change: Size) -> Bool {
  if plays[change] is :leaves(_) { return true }  // It's only ever missed to make room.
  last = plays.size - 1
  between = plays[change + 1..last].filter(play => play is not :leaves(_))
  @players().any(who => names(plays[change], who) and names(plays[last], who))
    and @is_possible(plays[..change] + between)
}

fn Model.has_ruled_figures(self, plays: [Play]) -> Bool {
  @quarter.rulings.all(ruling => {
    :figure(figure, value) = ruling else return true
    value == @count_up(plays, figure)
  })
}

fn Model.count_up(self, plays: [Play], figure: Figure) -> Int {
  plays.sum(play => if play is :credit(credit) { @gain(credit, figure) } else { 0 })
}

fn Model.gain(self, credit: Credit, figure: Figure) -> Int {
  match figure {
    :points(who) if who == credit.player => worth(credit.stat)
    :fouls(who) if who == credit.player and credit.stat is :foul => 1
    :total(team) => @team_points(credit, team)
    else => 0
  }
}

fn Model.book_slips(self, plays: [Play]) -> List<Slip> {
  var mistakes = @credits().map(written => BookSlip { actual: none, written })
  for actual in @credits().filter(credit => plays.has(:credit(credit))) {
    mistakes.push(BookSlip { actual, written: none })
    for written in @credits() {
      if @is_one_slip(:credit(written), :credit(actual)) {
        mistakes.push(BookSlip { actual, written })
      }
    }
  }

  var options = mistakes.map(mistake => Slip.book(mistake))
  miscounted = Team.all.filter(team => @column_error(team) != 0)
  for team in miscounted { options.push(:wrong_total(team)) }
  for mistake in mistakes {
    if miscounted.size > 0 and Team.all.any(team => @team_gain(mistake, team) != 0) {
      options.push(:book(BookSlip { ..mistake, is_in_total: false }))
    }
  }

  options
}

fn Model.add_book_slips(
  self,
  reading: Reading,
  options: [Slip],
  size: Int,
  edit found: List<Reading>,
) {
  if reading.slips.size == size {
    if @agrees(reading) { found.push(reading) }
    return
  }

  for index, slip in options {
    rest = if slip is :wrong_total(_) { options[index + 1..] } else { options[index..] }
    @add_book_slips(reading.then([], [slip]), rest, size, edit found)
  }
}

// Writes the scorebook that a volunteer who made these slips would have, and compares it.
fn Model.agrees(self, reading: Reading) -> Bool {
  var marks = reading.plays.filter_map(play => if play is :credit(credit) { credit } else { none })
  mistakes = reading.slips.filter_map(slip => if slip is :book(mistake) { mistake } else { none })
  for actual in mistakes.filter_map(mistake => mistake.actual) {
    at = marks.find(actual) else return false
    _ = marks.remove(at)
  }

  marks.append(mistakes.filter_map(mistake => mistake.written))
  for player, row in @quarter.sheet.rows {
    points = marks.sum(mark => if mark.player == player { worth(mark.stat) } else { 0 })
    fouls = marks.count(mark => mark.player == player and mark.stat is :foul)
    if row != Row { points, fouls } { return false }
  }

  Team.all.all(team => {
    hidden =
      mistakes.sum(mistake => if mistake.is_in_total { 0 } else { @team_gain(mistake, team) })
    if reading.slips.has(:wrong_total(team)) { hidden == 0 } else { hidden == @column_error(team) }
  })
}

fn Model.column_error(self, team: Team) -> Int {
  sheet = @quarter.sheet
  total = if team is :home { sheet.totals.home } else { sheet.totals.away }
  total - @players().filter(who => @members[who].team == team).sum(who => sheet.rows[who].points)
}

// What correcting the slip adds to a column that has a written total.
fn Model.team_gain(self, mistake: BookSlip, team: Team) -> Int {
  if @quarter.summed_teams.has(team) { return 0 }
  @team_points(mistake.actual, team) - @team_points(mistake.written, team)
}

fn Model.team_points(self, mark: Credit?, team: Team) -> Int {
  if mark is some(credit) and @members[credit.player].team == team { worth(credit.stat) } else { 0 }
}

table worth(stat: Stat) -> Int {
  :foul       => 0
  :free_throw => 1
  :two        => 2
  :three      => 3
}

fn names(play: Play, player: Player) -> Bool {
  match play {
    :starts(who) | :leaves(who) | :enters(who) => who == player
    :credit(credit) => credit.player == player
    :substitution(entering, leaving) => entering == player or leaving == player
  }
}

fn Model.is_possible(self, plays: [Play]) -> Bool {
  var playing = Set<Player>()
  plays.all(play => match play {
    :starts(player) => playing.add(player)
    :credit(credit) => playing.has(credit.player)
    :enters(player) =>
      playing.add(player) and playing.count(who => @members[who].team == @members[player].team) <= 5
    :leaves(player) => playing.swap_remove(player)
    :substitution(entering, leaving) =>
      playing.has(leaving) and playing.add(entering) and playing.swap_remove(leaving)
  })
}

// The one version of a quarter that goes by the log.
pub fn Model.logged_sheet(self) -> Sheet {
  plays = @quarter.plays
  Sheet {
    rows: @players().map(who => {
      Row { points: @count_up(plays, :points(who)), fouls: @count_up(plays, :fouls(who)) }
    }),
    totals: Score { home: @count_up(plays, :total(:home)), away: @count_up(plays, :total(:away)) },
  }
}

// The log has to have the ruled figures, credit nobody on the bench and never have six on.
pub fn Model.can_go_by_log(self) -> Bool {
  var playing = Set<Player>()
  for play in @quarter.plays {
    if play is :credit(credit) and not playing.has(credit.player) { return false }
    if play is :leaves(who) | :substitution(_, who) { playing.swap_remove(who) }
    if play is :starts(who) | :enters(who) | :substitution(who, _) { playing.add(who) }
    if Team.all.any(team => playing.count(who => @members[who].team == team) > 5) { return false }
  }

  @has_ruled_figures(@quarter.plays)
}
