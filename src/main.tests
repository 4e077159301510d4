// These tests run the real main on a simulated machine.
import random
import unicode
import server/scenarios { CommandResult, run_command, start_command }
import ./deck { DealRule, Deck }
import ./drawn_files
import ./model

const small_deck = "hand 2\nredraws 1\nneed 1 land\ncard 2 Forest: land\ncard 3 Dragon\n"

const small_report = """
  Deck: 5 cards

  A playable hand needs
    1 land  2 cards can fill this

  Cards that fill no need
    3 Dragon

  Attempt 1: 2 cards
    This hand is playable         70.00%  7/10

  Attempt 2: 2 cards
    This hand is playable         70.00%  7/10
    It's the first playable one   21.00%  21/100

  Overall
    Some hand is playable         91.00%  91/100
    No hand is playable            9.00%  9/100

  """

fn with_tool(scene: fn()) {
  scenarios.run(main, autostart: false, files: [("small.deck", small_deck)], scene)
}

fn refused(exit_code: u8, message: Str) -> CommandResult {
  CommandResult { exit_code, stderr: "hand-odds: {message}\n" }
}

// Runs a file that has to be accepted, and returns the report from its first attempt on.
fn printed_odds(lines: [Text]) -> Text {
  run = run_command("-", input: lines.join("\n"))
  expect run.exit_code == 0 and run.stderr == ""
  start = run.stdout.find_bytes("Attempt 1:") else panic("there's a first attempt")
  run.stdout[start..]
}

// ## Input, output and exit codes

test "reads the deck from a file or from standard input" with scenarios {
  with_tool(() => {
    expect run_command("small.deck") == CommandResult { stdout: small_report }
    expect run_command("-", input: small_deck) == CommandResult { stdout: small_report }
  })
}

test "a file that was saved on Windows gets the report of a plain one" with scenarios {
  plain = "hand 7\nredraws 1\nneed 2 land\nneed 1 two drop\n"
    + "card 17 Plains: land\ncard 6 Squire: two drop\ncard 17 Other\n"
  saved = "\u{feff}# Draft deck: saved on Windows\r\nHAND 7\r\nRedraws 1\r\n\r\n"
    + "need 2 Land\r\nneed 1 two  drop\r\n  # card 4 Island: land\r\n"
    + "card 17 Plains: LAND\r\ncard\t6 Squire : Two Drop\r\ncard 17 Other"
  scenarios.run(main, autostart: false, files: [("decks/draft.deck", saved)], () => {
    run = run_command("decks/draft.deck")
    expect run == run_command("-", input: plain)
    expect run.stdout.contains("Some hand is playable         85.45%  1784262984/2088033025\n")
  })
}

test "a deck that's refused exits with 1, and prints no odds" with scenarios {
  needs = List.filled_by(23, index => "need 1 r{index}\ncard 2 C{index}: r{index}, r{index + 1}\n")
  with_tool(() => {
    expect run_command("-", input: small_deck + "hand 3")
      == refused(1, "line 6: \"hand\" is given twice")
    expect run_command("-", input: "") == refused(1, "there's no hand size, such as \"hand 7\"")
    expect run_command("-", input: needs.join("") + "hand 23")
      == refused(1, "23 needs are linked by shared cards, and only 22 can be counted together")
  })
}

test "a refusal says when a limited role may be what links the needs" with scenarios {
  needs = List.filled_by(23, index => "need 1 r{index}\ncard 2 C{index}: r{index}, x\n")
  with_tool(() => {
    expect run_command("-", input: needs.join("") + "hand 24\nredraws 1\nputback 1\nlimit 22 x")
      == refused(
        1,
        "23 needs are linked by shared cards, and only 22 can be counted together "
          + "(with putback, a limited role links its cards' needs too)",
      )
  })
}

test "a missing file or a wrong command line exits with 2" with scenarios {
  with_tool(() => {
    expect run_command("missing.deck") == refused(2, "\"missing.deck\": no such file or folder")
    expect run_command("").exit_code == 2
    expect run_command("--help").stdout.contains("usage: hand-odds")
  })
}

test "a reader that goes away is reported" with scenarios {
  with_tool(() => {
    process = start_command("small.deck")
    process.close_output()
    expect process.wait_for_exit(1m) == 2
  })
}

// ## The odds of drawn files

test "a drawn file gets the odds of dealing every hand" (seed: u64) with scenarios {
  var rng = random.new(seed)
  game = drawn_files.random_game(edit rng)
  lines = drawn_files.random_lines(edit rng, game)
  with_tool(() => {
    expect printed_odds(lines) == drawn_files.expected_odds(game)
  })
}

test "most drawn files have odds that are neither none nor all" {
  var rng = random.new(1)
  reports = List.filled_by(100, _ => drawn_files.expected_odds(drawn_files.random_game(edit rng)))
  expect reports.count(text => not text.ends_with("/1\n")) >= 60
}

test "the order of a file's lines and roles never changes the odds" (seed: u64) with scenarios {
  var rng = random.new(seed)
  (cards, needs) = model.random_linked_deck(edit rng, 2 + rng.below(7))
  rule = DealRule { hand: needs.sum(need => need.count) + 2, redraws: 2, shrink: 1 }
  for game in [Deck { cards, needs, rule }, drawn_files.random_game(edit rng)] {
    lines = drawn_files.random_lines(edit rng, game)
    reordered = drawn_files.random_lines(edit rng, game)
    with_tool(() => {
      printed = printed_odds(lines)
      expect printed_odds(lines.reversed()) == printed
      expect printed_odds(reordered) == printed
    })
  }
}

test "a card's lines get the odds of one card, in any order" (seed: u64) with scenarios {
  var rng = random.new(seed)
  game = drawn_files.random_game(edit rng)
  lines = drawn_files.lines_with_split_cards(edit rng, game)
  expected = drawn_files.expected_odds(game)
  with_tool(() => {
    expect printed_odds(lines) == expected
    expect printed_odds(lines.reversed()) == expected
  })
}

test "moving copies to a new last line never changes the report" (seed: u64) with scenarios {
  var rng = random.new(seed)
  var lines = drawn_files.random_lines(edit rng, drawn_files.random_game(edit rng))
  with_tool(() => {
    before = run_command("-", input: lines.join("\n"))
    expect before.exit_code == 0
    for _ in 0..4 {
      drawn_files.move_copies_to_end(edit rng, edit lines)
      expect run_command("-", input: lines.join("\n")) == before
    }
  })
}

// ## Drawn files with slips

test "every card fills a need or is listed, whatever slips a file has" (seed: u64) with scenarios {
  var rng = random.new(seed)
  (lines, game) = drawn_files.file_with_slips(edit rng)
  with_tool(() => {
    run = run_command("-", input: lines.join("\n"))
    expect run.exit_code == 0 and run.stderr == ""

    // The first sections are the deck's size, its needs and any limits.
    first_count = if game.limits.is_empty() { 2 } else { 3 }
    after_rules = run.stdout.split_text("\n\n").list()[first_count..].join("\n\n")
    expect after_rules == drawn_files.expected_list(game) + drawn_files.expected_odds(game)
  })
}

test "a repeated need, limit or setting is refused, in any order" (seed: u64) with scenarios {
  var rng = random.new(seed)
  var lines = drawn_files.random_lines(edit rng, drawn_files.random_game(edit rng))
  line_number = drawn_files.repeat_a_rule(edit rng, edit lines)
  with_tool(() => {
    run = run_command("-", input: lines.join("\n"))
    expect run.exit_code == 1 and run.stdout == ""
    expect run.stderr.starts_with("hand-odds: line {line_number}: ")
    expect run.stderr.ends_with(" twice\n")
  })
}

fn refused_for_other_roles(line: Int, name: Str) -> CommandResult {
  refused(
    1,
    "line {line}: \"{name}\" has different roles on an earlier line, "
      + "so give these copies a name of their own",
  )
}

test "a card has just the roles of each line that gives any, or is refused" (seed: u64)
    with scenarios {
  var rng = random.new(seed)
  roles: List<Text> = ["needed role", "limited role", "spare role", "other role"]
  given = drawn_files.roles_by_line(edit rng, roles)
  start = "hand 2\nneed 1 needed role\nlimit 1 limited role\ncard 3 Rat: limited role\n"
  lines = given.map(own => drawn_files.elf_line(edit rng, own))
  with_roles = given.filter(own => not own.is_empty())
  with_tool(() => {
    run = run_command("-", input: start + lines.join("\n"))
    reversed = run_command("-", input: start + lines.reversed().join("\n"))
    if given.find_where(own => not own.is_empty() and own != with_roles[0]) is some(at) {
      expect run == refused_for_other_roles(5 + at, "Elf")
      expect reversed.exit_code == 1
    } else {
      expect run.exit_code == 0 and reversed == run
      expect given.all(own => own.all(role => run.stdout.contains(role)))
    }
  })
}

fn refused_for_hiding(line: Int, name: Str, role: Str) -> CommandResult {
  refused(
    1,
    "line {line}: the name \"{name}\" has the limited role \"{role}\" after a colon, "
      + "so put commas between roles, or retype the name without its colon",
  )
}

test "colons typed for commas never take a card out of a limit" (seed: u64) with scenarios {
  var rng = random.new(seed)
  file = drawn_files.file_with_colons_for_commas(edit rng)

  // The limited role is among the card's own only if it's after the last colon.
  (name, some(own)) = file.description.cut_last(':') else panic("there's a colon")
  is_hidden = not own.split(',').any(role => role.trim() == file.limited)
  with_tool(() => {
    run = run_command("-", input: file.text)
    if is_hidden {
      expect run == refused_for_hiding(file.line_number, name.trim(), unicode.lower(file.limited))
    } else {
      expect run.stdout.contains("  {5 + file.copies} cards in the deck\n")
    }
  })
}
