// What the file formats share: lines of words, comments, teams, jerseys and counts.
import unicode
import ./game { Roster, Team }

// A file that can't be understood. `line` is none if no single line is at fault.
pub data InputError { line: Int?, message: Text }

pub data Line { number: Int, words: List<Text> } where words.size > 0

pub fn Line.error(self, message: Str) -> InputError { InputError { line: @number, message } }

// Whether the line has this word at this position, in any case.
pub fn Line.has_keyword(self, at: Int, keyword: Str) -> Bool {
  @words.get(at) is some(word) and word.equals_no_case_ascii(keyword)
}

// Returns the team that the line's first words name.
pub fn Line.team(self, roster: Roster, word_count: Size) -> Team {
  name = @words[..word_count].join(" ")
  Team.all.first_where(team => unicode.name_key(roster.team_name(team)) == unicode.name_key(name))
    else fail @error("expected {roster.team_names.join(" or ")}, but found \"{name}\"")
}

pub fn Line.jersey(self, at: Int) -> Text {
  parse_jersey(@words[at]) else fail @error("expected a jersey number, but found \"{@words[at]}\"")
}

// Returns the lines that aren't blank, without their comments. A line ends with LF, CR LF or CR.
pub fn lines(text: Str) -> List<Line> {
  var found = List<Line>()
  for index, line in text.replace("\r\n", "\n").replace("\r", "\n").lines() {
    var words = List<Text>()
    for word in unicode.words(line) {
      if starts_comment(word) { break }
      words.push(word)
    }

    if words.size > 0 { found.push(Line { number: index + 1, words }) }
  }

  found
}

// People write jerseys as #4, and such a line mustn't be skipped as a comment.
fn starts_comment(word: Str) -> Bool {
  word.starts_with("#") and not (word.get(1) is some(next) and next.is_digit())
}

// A u32 is far more than any game needs, and keeps every sum from overflowing.
pub fn parse_count(word: Str) -> Int? { Int(try u32.of(try word.parse_digits(10))) }

// 7, #7 and 07 are the same jersey, but 0 and 00 are two.
pub fn parse_jersey(word: Str) -> Text? {
  digits = word.trim_prefix("#")
  if digits.is_empty() or not digits.bytes.all(byte => byte.is_digit()) { return none }
  digits[(digits.bytes.find_where(byte => byte != '0') else 0)..]
}

expect ["7", "#7", "07", "0", "00", "10"].filter_map(word => parse_jersey(word))
  == ["7", "7", "7", "0", "00", "10"]

expect ["", "#", "-7", "7a"].all(word => parse_jersey(word) is none)

expect lines("# title\n\n#4 Reyes  6 # late\r\n")
  == [Line { number: 3, words: ["#4", "Reyes", "6"] }]

// No other character ends a line, so a comment runs on past it.
expect lines("Q1\u{c}Q2 # late\u{2028}Q3\u{c}Q4") == [Line { number: 1, words: ["Q1", "Q2"] }]
